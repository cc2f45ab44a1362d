# Notes

## Open questions
None.

## Rules that must always hold
1. With any options, my streamed picture is, bit for bit, what the same stages give on the whole image,
   borders included.
2. A flat patch of colour stays flat, ten pixels or more inside its edge. There it never comes out darker
   for more light on the sensor, or for a higher `--exposure`.
3. Bright highlights clip. They never wrap round to dark. A flat patch that's blown in every colour comes
   out exactly neutral, whatever the options. Where white meets a bright colour, there are no dark dots,
   within the limits that README.md gives, and thin dark lines stay dark.
4. A finished picture, or a score, comes from one whole, well-formed raw file. Any other is refused, also
   for damage outside a crop, and never leaves me half a picture in a file that I name as the output.
5. Twenty megapixels develop in seconds, in memory that depends only on the width. That goes for
   `card`'s memory too.
6. The painted species' fine scales show less false colour than they do with bilinear interpolation.
7. A lone stuck photosite leaves no trace on a flat colour, or beside an upright or level edge between
   two, if that's two pixels from the borders. Lines and glints survive repair, and no option changes
   what it decides.
8. A crop shows exactly the rectangle that I asked for, as it looks in the full picture with the same
   options.
9. A picture is never saved over a raw file that I name as the output.

## Other rules
- A lamp's and a crop's numbers are digits alone, with commas and no spaces. `shoot` takes any `--exposure`
  from 0 to 4,294,967,295.
- A crop that's malformed, or has a side of 0, exits with 2 before the file is opened. Then the header is
  checked. A crop or a card that's outside the picture, however large a crop's numbers, then exits with 2 and
  gives the picture's size, before any row is checked. Damage to any row comes ahead of a card that's blown
  or out of range.
- In a picture, a reading above the header's white counts as white.
- `card` only rounds the percentage, with halves up. The grey code's light is the whole level that `shoot`
  gives it, which is 737 for 116.
- `measure` scores the finished 8-bit picture, on the natural curve. An exposure or a lamp that its own
  options don't undo counts as error.
- `measure` refuses a scene of another size than the raw file. If both files are bad, it names the one that
  goes bad at the earlier row, or the raw file in a tie. If both headers are bad, it names the scene.
- `measure` reads the raw file ahead of the scene, so it can stall if one `tee` feeds both.
- A PPM is refused if anything follows its last pixel, even a line break, if its header has Windows line
  endings, or if it's a crop that's one pixel wide or high. It has no checksums, so it isn't noticed if a
  scene is overwritten while it's read.
- If a file is refused while the picture goes to standard output, a pipe or a device, the last row of the
  picture, or of the crop, never goes out.
- An output counts as an input also through a link, or if either is a redirected `-`. That can't see through
  a pipe, as in `cat a | darkroom shoot - a`.
- An output counts as a raw file if it's an ordinary file, or a link to one, that begins with all eight
  bytes of the signature. That's reported ahead of anything that's wrong with the input, and is looked
  at again just before the picture takes its place. An existing output that can't be read exits with 2 as
  well. `-` isn't a name, and the shell's `>` empties a file before the program starts.
- A run that's interrupted or killed leaves its unfinished output in a hidden file, beside the old one.
- A painted scene's scales are about three pixels wide at any size, so a larger one has more of them.
