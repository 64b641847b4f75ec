// Finds the links that lead out of the cache. The runtime won't follow one, but its error is the
// same as for a file that can't be read, and it prints advice for programmers. So none is tried.
import file_details
import io
import system

// This is Linux's limit. Any more are taken for a loop, which leads nowhere.
const max_links = 40

// The cache's own folder, which may be a link itself.
pub unique type CacheRoot { path: Path, folder: io.Folder }

pub fn CacheRoot.open(path: Path) -> CacheRoot {
  CacheRoot { path, folder: io.Folder.open_to_read(path) }
}

// A link on the way to the result may lead anywhere in the cache.
pub fn CacheRoot.inside(self, path: Str) -> Path {
  @path.inside(path) else panic("a path in the cache has only plain names")
}

fn names_in(path: Str) -> List<Text> {
  path.split('/').filter(name => name != "" and name != ".").map(name => copy name)
}

// Returns the part of an absolute path that's below the cache. Nothing outside can be looked at, so
// the cache is known only by its real path, and by the one that the user's shell would give.
fn CacheRoot.below(self, path: Str) -> List<Text>? {
  var given = @path.display()
  if not given.starts_with("/") and Env.get("PWD") is some(here) { given = "{here}/{given}" }

  names = names_in(path)
  roots =
    [io.real_path(@path), given].filter(root => root.starts_with("/")).map(root => names_in(root))
  root = try roots.first_where(root => names.first_items(root.size) == root)
  copy names[root.size..]
}

fn CacheRoot.leads_out(self, names: [Text]) -> Bool {
  var walked = List<Text>(), ahead = names.reversed(), links = 0
  while links <= max_links and ahead.pop() is some(name) {
    if name == ".." {
      if walked.pop() is none { return true }
      continue
    }

    walked.push(name)
    path = @inside(walked.join("/"))
    found = io.stat_no_follow(path) catch io.Error { reason: :not_folder | :invalid, .. } { none }
    stat = found else return false
    if stat.kind is not :link { continue }

    links += 1
    target = system.decode_file_name(file_details.link_target(path))
    if target.starts_with("/") {
      walked.clear()
      ahead.append((@below(target) else return true).reversed())
    } else {
      _ = walked.pop()
      ahead.append(names_in(target).reversed())
    }
  }

  false
}

// Returns the link on the way to `path` that leads out of the cache, if there's one.
pub fn CacheRoot.find_link_out(self, path: Str) -> Path? {
  // Few paths have any link, and this one call shows that.
  has_link = (@folder.stat(path)?.kind is some(:link)) catch io.Error { reason: :link, .. } { true }
  if not has_link { return none }

  names = names_in(path)
  if not @leads_out(names) { return none }

  var count = 1
  while count < names.size and not @leads_out(names[..count]) { count += 1 }
  @inside(names[..count].join("/"))
}
