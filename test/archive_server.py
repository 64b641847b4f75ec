"""Serves a script's archive on this machine, until the script ends."""
import http.server
import threading


class Handler(http.server.BaseHTTPRequestHandler):
    """Each archive adds its own do_GET."""

    def reply(self, status, headers, body):
        self.send_response(status)
        for name, value in {**headers, "Content-Length": len(body)}.items():
            self.send_header(name, value)
        self.end_headers()
        self.send_body(body)

    def send_body(self, body):
        self.wfile.write(body)

    def log_message(self, *_):
        pass


def start(handler, port, tls_context=None):
    server = http.server.ThreadingHTTPServer(("127.0.0.1", port), handler)
    if tls_context:
        server.socket = tls_context.wrap_socket(server.socket, server_side=True)
    threading.Thread(target=server.serve_forever, daemon=True).start()
