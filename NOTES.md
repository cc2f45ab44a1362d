# Notes

## Open questions
- The spec leaves the mosaic open, but interpolating both horizontally and vertically needs green on
  a checkerboard. So the sensor has a Bayer-style tile, and the invention is in the rest.
- The spec doesn't say how error is measured. It's measured on the finished 8-bit picture, since
  that's what a collector sees.
- Repair can't always tell detail from stuck photosites (see the lines on it below). It keeps a cluster
  of three or more, which suits a sensor with under about 1% stuck. With more, removing small clusters
  gives less error, but erases glints and slanting lines. A map of the sensor's defects would settle it.

## Rules that must always hold
1. My streamed picture is, bit for bit, what the same stages give on the whole image, borders included.
2. A flat patch of colour stays flat.
3. Bright highlights clip. They never wrap round to dark.
4. A truncated or malformed raw file is refused, and never leaves me half a picture in a file.
5. Twenty megapixels develop in seconds, in memory that depends only on the width.
6. Fine scales show less false colour than they do with bilinear interpolation.
7. Stuck pixels are repaired, and real detail isn't taken for them.

## Other rules
- A picture is 2 to 65,535 pixels wide and 2 to 4,294,967,295 high. It needs one whole tile of the
  mosaic, and the upper limits are the raw header's.
- If a file is refused while the output is a pipe, earlier rows may have gone out, but never the last.
- An output that's the same file as an input is rejected, also if either is a redirected `-`. It can't
  see through a pipe, as in `cat a | darkroom develop - a`, and the shell's `>` empties a file first.
- If both of `measure`'s files are bad, it names the one that goes bad at the earlier row, or the raw
  file in a tie. If both headers are bad, it names the scene.
- A run that's interrupted or killed leaves its unfinished output in a hidden file, beside the old one.
- `measure` refuses a scene of another size than the raw file. It uses the natural curve, and doesn't
  undo `--exposure`, so a change of exposure counts as error.
- Both methods get the same repair, white balance and tone curve. Bilinear works on linear light.
- Repair takes some blown or black detail for stuck photosites: a speck of one or two pixels, the tip
  of a line, a pixel that juts out from one, and a thin slanting line that's only so in one colour.
- Repair can miss three or more nearby photosites that are stuck the same way, two at a border or an
  edge, one that touches a line or is among bright and varied detail, and any in a picture under four
  pixels wide or high.
- Against a much darker ground, the outer pixels of a highlight can take on a strong colour, and a
  one-pixel diagonal line that only lies on green photosites comes out green or magenta.
- Colours clip one at a time, so an overexposed colour shifts in hue on its way to white.
- Scales are about three pixels wide at any picture size, so a larger scene has more of them.
