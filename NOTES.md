# Notes

## Open questions
- **Which archive?** SPEC.md names no archive, protocol or file format. The program expects an index
  for each variable and tiles of plain 32-bit floats, one value per cell and month. A real archive
  that serves NetCDF or GRIB, or hourly values, would need another reader.
- **What is the archive's limit?** SPEC.md gives no number, so the researcher has to state it.
- **What is the mean of a region whose only data is on a pole?** The cosine there is zero, which
  would make the mean 0/0. The program gives those cells' plain mean.

## Rules that must always hold
1. I never download again what is already verified on my disk.
2. A tile that was resumed is byte for byte what a fresh download gives, and no mean is computed
   from bytes that weren't verified.
3. A missing cell adds to neither the weighted sum nor the total weight, and isn't counted.
4. A region whose cells are all missing has no mean, rather than zero.
5. No cell's weight is negative, even at the poles.
6. The archive never gets more requests from me in any window than its limit allows, even if I stop
   a run and start another.
7. When the archive asks me to wait, it hears nothing from me until that time is over.
