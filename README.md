# tilefetch

Downloads climate grid tiles from a reanalysis archive, and computes regional monthly means.
