# Notes

## Open questions
None.

## Rules that must always hold
1. With any options, my streamed picture is, bit for bit, what the same stages give on the whole image,
   borders included.
2. A flat patch of colour stays flat, ten pixels or more inside its edge. There it never comes out darker
   for more light on the sensor, or for a higher `--exposure`.
3. Bright highlights clip. They never wrap round to dark. A flat patch that's blown in every colour comes
   out exactly neutral, whatever the options. Where white meets a bright colour, there are no dark dots,
   within the limits that README.md gives, and thin dark lines stay dark.
4. A finished picture, or a score, comes from one whole, well-formed raw file. Any other is refused, also
   for damage outside a crop, and never leaves me half a picture in a file that I name as the output.
5. Twenty megapixels develop in seconds, in memory that depends only on the width. That goes for
   `card`'s memory too.
6. The painted species' fine scales show less false colour than they do with bilinear interpolation.
7. A lone stuck photosite leaves no trace on a flat colour, or beside an upright or level edge between
   two, if that's two pixels from the borders. Lines and glints survive repair, and no option changes
   what it decides.
8. A crop shows exactly the rectangle that I asked for, as it looks in the full picture with the same
   options.
9. A picture is never saved over a raw file that I name as the output.

## Other rules
- A lamp is three whole percentages from 10 to 1000, in digits alone, with commas and no spaces.
  `--exposure` has that range on `develop` and `measure`, but `shoot` takes any from 0 to 4,294,967,295.
- White balance multiplies each colour's light by the exposure and divides it by the lamp's figure, before
  anything clips, to within one level. A reading above the header's white counts as white.
- A photosite that's still full after repair takes the highest corrected light among itself and those
  that touch it, before any of them is raised.
- `card` averages exact light, and only rounds the percentage. The grey code's light is the whole level
  that `shoot` gives it, which is 737 for 116.
- `card` checks the header, then the rectangle (exit 2), then every row, and only then whether the card
  is blown or out of range. So a rectangle outside the picture is reported ahead of a damaged row.
- A crop is four whole numbers, in digits alone, with commas and no spaces. One that's malformed, or has
  a side of 0, exits with 2 before the file is opened. One that's outside the picture, however large its
  numbers, exits with 2 and gives the picture's size, after the header is checked and before any row is.
- From file to file, a crop of 500 by 500, anywhere in 5,472 by 3,648, takes under half of the whole
  picture's processor time. Rule 4 comes first, so it never takes less than reading the whole file does.
- A picture is 2 to 65,535 pixels wide and 2 to 4,294,967,295 high. It needs one whole tile of the
  mosaic, and the upper limits are the raw header's. So `shoot` and `measure` refuse a crop's PPM if it's
  one pixel wide or high.
- If a file is refused while the picture goes to standard output, a pipe or a device, earlier rows may have
  gone out, but never the last of the picture, or of the crop.
- If a raw file is overwritten while it's read, the answer is the old shot's or the new one's, or else it's
  refused as damaged or truncated. A PPM has no checksums, so overwriting a scene isn't noticed.
- An output that's the same file as an input is rejected, also if either is a redirected `-`. That can't
  see through a pipe, as in `cat a | darkroom shoot - a`.
- An output counts as a raw file if it's an ordinary file, or a link to one, that begins with all eight
  bytes of the signature. That's reported ahead of anything that's wrong with the input, and is looked
  at again just before the picture takes its place. An existing output that can't be read exits with 2 as
  well. `-` isn't a name, and the shell's `>` empties a file before the program starts.
- If both of `measure`'s files are bad, it names the one that goes bad at the earlier row, or the raw
  file in a tie. If both headers are bad, it names the scene.
- `measure` reads the raw file ahead of the scene, so it can stall if one `tee` feeds both.
- A PPM is refused if anything follows its last pixel, even a line break, or if its header has Windows
  line endings.
- A run that's interrupted or killed leaves its unfinished output in a hidden file, beside the old one.
- `measure` refuses a scene of another size than the raw file. It measures the finished 8-bit picture,
  on the natural curve. An exposure or a lamp that its own options don't undo counts as error.
- Both methods get the same repair, white balance and tone curve. Bilinear works on linear light.
- Repair takes some blown or black detail for stuck photosites: a speck of one or two pixels, the tip
  of a line, a pixel that juts out from one or from an upright or level edge, and a thin slanting line
  that's only so in one colour. On a ground that's as black or as blown in some colours, that goes for
  marks of up to 3 by 3.
- Repair prefers detail to removing clusters, so it can miss three or more nearby photosites that are
  stuck the same way. It can also miss two at an edge, one that touches a line or is among bright and
  varied detail, a dead one in uneven deep shadow, and any in a picture under four pixels wide or high.
  So a painted species keeps a few, and a cluster can make `card` call a good card blown.
- Repair leaves a stuck photosite in the two outermost rows or columns, if a neighbour of its colour two
  further in is stuck the same way. The owner has accepted that as a limit.
- Against a much darker ground, the outer pixels of a highlight can take on a strong colour, and a
  one-pixel diagonal line that only lies on green photosites comes out green or magenta.
- Fine scales that alternate between two colours can have more false colour than with bilinear.
- Colours clip one at a time, so an overexposed colour shifts in hue on its way to white. Darkening
  undoes that only as far as its photosites weren't full.
- Scales are about three pixels wide at any picture size, so a larger scene has more of them.
