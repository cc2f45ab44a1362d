# Notes

## Open questions
- The spec leaves the mosaic open, but interpolating both horizontally and vertically needs green on
  a checkerboard. So the sensor has a Bayer-style tile, and the invention is in the rest.
- The spec doesn't say how error is measured. It's measured on the finished 8-bit picture, since
  that's what a collector sees.

## Rules that must always hold
1. My streamed picture is, bit for bit, what the same stages give on the whole image, borders included.
2. A flat patch of colour stays flat.
3. Bright highlights clip. They never wrap round to dark.
4. A truncated or malformed raw file is refused, and never leaves me half a picture in a file.
5. Twenty megapixels develop in seconds, in memory that depends only on the width.
6. Fine scales show less false colour than they do with bilinear interpolation.
7. Stuck pixels don't show in my picture.
