# Butterfly Wing Darkroom
Paints butterflies, photographs them with an invented sensor, and develops the raw files without the
false rainbows that fine scales give under simple demosaicing. It works in integers, a few rows
at a time. On four cores with AVX-512, twenty megapixels develop in about 45 ms, in 9 MB that don't
grow with the height. One core takes about 0.1 s and 4 MB, and `STET_CORES=1` asks for that.

    stet build -o tmp/darkroom && cd tmp

    ./darkroom scene scene.ppm --seed 2      # paint a monarch
    ./darkroom shoot scene.ppm shot.raw      # sample it through the sensor
    ./darkroom develop shot.raw picture.ppm
    ./darkroom measure scene.ppm shot.raw

The last command develops the raw file both ways, and compares each picture with the scene:

    method          RMS error          PSNR  false colour
    homogeneity          3.82      36.48 dB         4.67%
    bilinear             9.67      28.42 dB        15.63%

RMS error is in 8-bit codes. False colour is the share of pixels whose red or blue, relative to their
green, is off by more than 12 codes.

| Command | Options |
|-|-|
| `scene PICTURE` | `--width`, `--height`, and `--seed`, which cycles through five species |
| `shoot SCENE RAW` | `--exposure` in percent, `--light R,G,B`, `--stuck` photosites per million, and `--seed` for where they are |
| `develop RAW PICTURE` | `--method homogeneity` or `bilinear`, `--curve natural`, `vivid` or `linear`, `--exposure`, `--light` and `--crop X,Y,WIDTH,HEIGHT` |
| `measure SCENE RAW` | `--exposure` and `--light` |
| `card RAW X Y WIDTH HEIGHT` | `--grey`, the code that the card should have on the natural curve |

Pictures are 8-bit binary PPM files, and `shoot` takes your own too. Any file can be `-`:

    ./darkroom shoot scene.ppm - --exposure 300 | ./darkroom develop - bright.ppm --curve vivid

It exits with 1 if it refuses a file's contents, and with 2 for a wrong argument, or a file that it
can't read or write.

## One part of a picture
Give `--crop` the top left pixel of a rectangle, counted from 0, and its size:

    ./darkroom develop shot.raw scales.ppm --crop 401,275,200,150

That's a PPM of 200 by 150, with just the pixels that the full picture has there. A crop takes all of
`develop`'s other options, and can be any size from 1 by 1, so long as it's inside the picture. The
whole raw file is still checked, so it's refused for damage outside the crop too.

## From a grey card to a finished picture
A lamp is its strength in red, green and blue, as three whole percentages from 10 to 1000. This shoots
a grey card and the monarch under a warm lamp, at half the right exposure:

    { printf 'P6\n100 100\n255\n'; head -c 30000 /dev/zero | tr '\0' t; } > card.ppm   # all code 116
    ./darkroom shoot card.ppm card.raw --exposure 50 --light 130,100,60
    ./darkroom shoot scene.ppm dim.raw --exposure 50 --light 130,100,60

Give `card` the top left pixel and the size of a rectangle on the card. It prints a line that undoes both
the lamp and the exposure, for every shot of the batch:

    lamp=$(./darkroom card card.raw 20 20 60 60)    # --light 65,50,30
    ./darkroom develop dim.raw picture.ppm $lamp
    ./darkroom measure scene.ppm dim.raw $lamp      # the RMS error is 3.87, and 27.43 without it

The default `--grey` is 116, an 18% card. `card` exits with 1 if the card is blown, or if a figure is out
of range. The rectangle has to be at least 2 by 2, and inside the picture.

`develop` and `measure` multiply each colour's light by `--exposure`, from 10 to 1000 percent, and
divide it by the lamp's figure. That comes before anything clips, so `--exposure 50` brings back a
monarch's orange from a shot at 200%.

A photosite that's full has lost its true value. It takes the highest corrected light among itself and
the photosites that touch it, so that darkened white doesn't turn pink. That's a guess, and a blown colour
can still shift in hue.

## The stages
The sensor has 12-bit photosites, in a mosaic of green and blue over red and green. Its file format
is at the top of src/raw.stet.

1. **Repair** (src/repair.stet). A photosite that reads as dark or full, unlike its neighbours of the
   same colour, gets the mean of the two opposite ones that agree best. It's left alone if the
   photosites that touch it stand out too, as they do in a thin line or a glint.
2. **White balance** (src/balance.stet), with the levels and gains in the raw file's header, and the
   exposure and the lamp. Full photosites are then raised (src/highlights.stet).
3. **Density** (src/density.stet). Light goes on a logarithmic scale, where shading doesn't change
   the differences between colours.
4. **Interpolation** of those differences, once horizontally and once vertically (src/difference.stet).
5. **Homogeneity** (src/homogeneity.stet). Each pixel takes the direction in which its neighbourhood
   is more uniform in brightness and colour.
6. **Median filtering** of the colour differences, three times (src/median.stet).
7. **A tone curve** (src/tone.stet).

src/repaired.stet, src/mosaic.stet, src/directed.stet and src/develop.stet chain them through rolling
buffers. The bilinear method replaces stages 3 to 6.

## Speed
- After repair, rows are cut into strips that stay in the processor's nearest cache, and are laid out
  so that each vector has one colour (src/strip.stet).
- With AVX-512, densities and tone curves are worked out by arithmetic that's fitted to their tables
  as the program is built (src/parabolas.stet, src/staircase.stet). Other processors use the tables.
  `DARKROOM_WIDE_VECTORS=true` or `false` overrules that choice, which never changes the picture.
- A correction is free, unless it takes a full photosite below white. Raising those adds about a
  quarter to the processor's time.
- The cores share ordinary files in bands of rows (src/bands.stet, src/stored.stet), and `develop`
  syncs its picture while it's still writing it (src/relay.stet). One core does the work if a file is
  a pipe, if the output is a link or a device, or for a crop.
- A crop only repairs and balances the rows in and near it, and only demosaics the strips that it's in.
  For 500 by 500 out of twenty megapixels, most of the time goes on reading and checking the file. That's
  about a tenth of the whole picture's processor time, or a sixth for bilinear. It's more from a pipe,
  and about half at worst, against a bilinear picture that's sent to /dev/null.

slow/batch.sh times twenty photographs of 5,472 by 3,648. They take about 0.9 s to develop, much of
which is the disk's, and 0.5 s to measure. With AVX2 alone, that's 1.3 s and 1.2 s.

## What's proved
src/model.stet says what each stage has to work out for one pixel, in arithmetic that can't wrap, and
src/shot.stet applies that at every position of a whole picture. The proofs hold for every input.
Except where they rule out a crash, they're about runs that finish.

**The picture**
- Every byte that the pipeline streams out is the one that src/shot.stet gives for the rows that it
  was handed (`Developer.develop`). That holds for both methods and every curve, with the tables or
  the fitted arithmetic, at any size, calibration, exposure and lamp, and from whichever row a band
  starts.
- It holds for any run of columns too, so each byte that the pipeline gives for a crop is the one at that
  place in the full picture. Asking it for the crop's own rows and columns is only tested.
 rolling buffer holds the row that it's read for, and the row and strip functions give each
  pixel's step the right neighbours.
- src/shot.stet mirrors just the mosaic at the borders. Each later stage up to the median filter then
  has the mirrored borders that it would give itself (src/borders.stet).
- The median filter picks a value that has at most four of its square's nine on either side.
- No stage allocates memory, from repair to the finished pixels.

**Flat patches and highlights** (src/promises.stet). These are about the finished picture.
- If the readings of each colour are flat for ten pixels around a pixel, its colour depends on those
  three readings and the options alone, and not on where it is. No colour of it is darker for higher
  readings or a higher `--exposure`.
- If they're all full, it's exactly neutral, whatever the options. It's white unless the correction
  dims all three colours, which means that it takes away more than the header's gain adds.
- A photosite that's still full after repair gives 255 in its own colour, whatever is beside it, unless
  the correction dims that colour.
- Before it's raised or clipped, corrected light is within one level of its exact value. With the options
  left out, raising changes nothing.
- If all the densities for eight pixels around are within some amount of white, a directed pixel's are
  within seven times that, which says nothing at a highlight's rim. A bilinear colour is never darker
  than all of its nearest photosites.
- In white balance and in each tone curve, a higher level never comes out darker, and the top one
  comes out white unless it's dimmed.

**Repair** (src/repair.stet, src/promises.stet)
- The exposure and the lamp never change what it decides.
- A reading between black and white is never changed, nor is one that has two neighbours of its colour
  within 16 of it. A new reading is never beyond all of those neighbours'.
- A stuck photosite that's more than 32 from a flat patch around it gets the patch's reading, in a
  picture of at least 4 by 4. That's so even if one other photosite near it is stuck the same way,
  also at a border. The exception is a photosite in the two outermost rows or columns, if the other is
  one of its eight neighbours of the same colour, and is two rows or columns further from that border.
- Two pixels or more from the borders, repair leaves a mark alone whose photosites all have one full or
  dark reading, on any ground that doesn't come out as white, or as black, in any colour before it's
  corrected. The mark can be a rectangle of at least 2 by 2, or a one-pixel line in any direction, apart
  from its ends.

**The grey card** (src/card.stet)
- It tallies just the rectangle's photosites, after repair, from the rows that it was handed. Each figure
  is their exact mean light as a percentage of the grey's, rounded to the nearest with halves up.
- It's refused as blown just if one of them is still full, and otherwise as out of range just if a
  figure is.

**Raw files** (src/well_formed.stet). The claims about files suppose that nobody changes one meanwhile.
- The decoder accepts a header or a row just if it's well formed, checksum included, and gives the
  fields and readings that it has. No bytes can crash that, or the reading of a PPM header.
- A well-formed file is no longer so if it's cut, lengthened, or has any one byte changed.
- A stream's last row is only given out, or passed over, if the whole file is well formed.
- A file only opens for bands if its header and its size are right. A band only gets a row that agrees
  with the checksum before it, and if all rows do, each checksum is that of everything up to it. The
  bands have every row once.

## What's checked as it runs
- The build checks the fitted arithmetic against the tables at every level, and that the densities and
  each curve climb.
- Each read of the buffers of readings, of repaired rows and of light checks that the row is there, and
  each step of a strip checks that it's the next one. The proofs rest on those checks.
- Each band checks that all of its own rows have passed, and a shared save checks that as many bands
  were written as there are.

## What's only tested
- That a good file gets a picture, and never trips one of those checks or another guard.
- The code around the pipeline, in src/main.stet and src/relay.stet: that it hands over the file's
  header and rows and the chosen options, runs every band, and writes the pixels where they belong.
  So is reading a lamp from the command line, and that `card` checks the whole file before it answers.
- Reading `--crop`, rejecting one outside the picture, dropping the row above an odd top, and checking the
  rest of the file before a crop's last row goes out. Generated crops match the whole-image pictures.
- The values in the tables of densities and tone curves, and the light of a grey code, which the proofs
  share with the code. Each table is compared with floating point at every level.
- The streamed picture also matches a second version of the stages on whole images
  (test/whole_image.stet), which shares nothing with src/. That's tried on generated readings, at
  every size up to 6 by 6, and where strips and bands meet. The built program is tried with every
  method and curve, seven calibrations, five corrections, and both the tables and the fitted arithmetic.
  slow/without_avx512.sh does the same for the AVX2 instructions, outside the gate.
- `card` agrees with a plain mean over the whole repaired image.
- `measure` agrees with a plain tally of the whole-image pictures, however the rows are cut into bands.
  `scene`, `shoot` and the rows of a PPM file are only tested too.
- A refused file exits with 1. An output file is either finished or left as it was, also when the cores
  share it.
- A single stuck photosite is repaired beside a straight edge. Thicker lines and discs survive repair,
  and so do marks of a white that only fills the green photosites.
- An output that's also an input is rejected, however the two are reached (test/same_file.sh).
- At the default size, each species has under half of bilinear's error and false colour, also under a
  warm lamp that's undone.
- Twenty megapixels develop in under ten seconds. From file to file, a crop of 500 by 500 takes under half
  of their processor time (test/crop.sh, which needs GNU time for that).
- No command takes 2 MB more for a picture that's 10 or 50 times as tall, with pipes or with shared
  files (test/memory.sh, which needs GNU time).
