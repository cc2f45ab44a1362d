# Butterfly Wing Darkroom
Paints butterflies, photographs them with an invented sensor, and develops the raw files without the
false rainbows that fine scales give under simple demosaicing. It works in integers, a few rows
at a time. On four cores with AVX-512, twenty megapixels develop in about 45 ms, in 9 MB that don't
grow with the height. One core takes about 0.1 s and 4 MB, and `STET_CORES=1` asks for that.

    stet build -o tmp/darkroom && cd tmp

    ./darkroom scene scene.ppm --seed 2      # paint a monarch
    ./darkroom shoot scene.ppm shot.raw      # sample it through the sensor
    ./darkroom develop shot.raw picture.ppm
    ./darkroom measure scene.ppm shot.raw

The last command develops the raw file both ways, and compares each picture with the scene:

    method          RMS error          PSNR  false colour
    homogeneity          3.96      36.17 dB         4.68%
    bilinear             9.69      28.40 dB        15.63%

RMS error is in 8-bit codes. False colour is the share of pixels whose red or blue, relative to their
green, is off by more than 12 codes.

| Command | Options |
|-|-|
| `scene PICTURE` | `--width`, `--height`, and `--seed`, which cycles through five species |
| `shoot SCENE RAW` | `--exposure` in percent, `--stuck` photosites per million, and `--seed` for where they are |
| `develop RAW PICTURE` | `--method homogeneity` or `bilinear`, and `--curve natural`, `vivid` or `linear` |
| `measure SCENE RAW` | |

Pictures are 8-bit binary PPM files, and `shoot` takes your own too. Any file can be `-`:

    ./darkroom shoot scene.ppm - --exposure 300 | ./darkroom develop - bright.ppm --curve vivid

It exits with 1 if it refuses a file's contents, and with 2 for a wrong argument, or a file that it
can't read or write.

## The stages
The sensor has 12-bit photosites, in a mosaic of green and blue over red and green. Its file format
is at the top of src/raw.stet.

1. **Repair** (src/repair.stet). A photosite that reads as dark or full, unlike its neighbours of the
   same colour, gets the mean of the two opposite ones that agree best.
2. **White balance** (src/balance.stet), with the levels and gains in the raw file's header.
3. **Density** (src/density.stet). Light goes on a logarithmic scale, where shading doesn't change
   the differences between colours.
4. **Interpolation** of those differences, once horizontally and once vertically (src/difference.stet).
5. **Homogeneity** (src/homogeneity.stet). Each pixel takes the direction in which its neighbourhood
   is more uniform in brightness and colour.
6. **Median filtering** of the colour differences, three times (src/median.stet).
7. **A tone curve** (src/tone.stet).

src/mosaic.stet, src/directed.stet and src/develop.stet chain them through rolling buffers. The
bilinear method replaces stages 3 to 6.

## Speed
- After repair, rows are cut into strips that stay in the processor's nearest cache, and are laid out
  so that each vector has one colour (src/strip.stet).
- With AVX-512, densities and tone curves are worked out by arithmetic that's fitted to their tables
  as the program is built (src/parabolas.stet, src/staircase.stet). Other processors use the tables.
  `DARKROOM_WIDE_VECTORS=true` or `false` overrules that choice, which never changes the picture.
- The cores share ordinary files in bands of rows (src/bands.stet, src/stored.stet), and `develop`
  syncs its picture while it's still writing it (src/relay.stet). One core does the work if a file is
  a pipe, or if the output is a link or a device.

slow/batch.sh times twenty photographs of 5,472 by 3,648. They take about 0.9 s to develop, much of
which is the disk's, and 0.5 s to measure. With AVX2 alone, that's 1.3 s and 1.2 s.

## What's proved
These hold for every input, but each is about one step, and not the whole pipeline.
- No bytes can crash the decoding of a raw header, a raw row or a PPM header. A raw header or row
  that's too short is refused.
- In balancing one photosite, a higher reading never comes out darker, a full one comes out white and
  a dark one black, whatever levels and gains the header has.
- When a finished pixel is put together from its colour differences, it keeps its photosite's own
  value, and its red and blue can't wrap round to the other side of its green.
- Along a flat line of photosites, the interpolated colour difference is exact.
- A position beyond a border reflects to one that's inside the picture and has the same mosaic colour.
- The median filter's steps, given nine values, pick one that has at most four of them on either
  side. That the vector code gives those steps the right nine is only tested.

## What's only tested
- The streamed picture matches the same stages on whole images (test/whole_image.stet), bit for bit,
  borders included. That's tried on generated readings, at every size up to 6 by 6, where strips and
  bands meet, and on the built program.
- The fitted arithmetic gives just what the tables have, at every level.
- `measure` agrees with a plain tally of the whole-image pictures, however the rows are cut into bands.
- A flat patch stays flat through the whole pipeline, and a blown one comes out white.
- A raw file is refused if it's cut anywhere, has any one bit flipped, has impossible fields or has extra
  bytes. An output file is either finished or left as it was, also when the cores share it.
- Stuck photosites vanish from flat patches and straight edges, and thin highlights survive.
- At the default size, each species has under half of bilinear's error and false colour.
- Twenty megapixels develop in under ten seconds. Memory was measured by hand, up to 200 megapixels.

That the buffers of readings and of balanced light still hold a row is checked on every read. The
later stages' buffers are only tested.
