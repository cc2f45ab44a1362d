# Butterfly Wing Darkroom
Paints butterflies, photographs them with an invented sensor, and develops the raw files without the
false rainbows that fine scales give under simple demosaicing. It works in integers, a few rows
at a time. On four cores with AVX-512, twenty megapixels develop in about 45 ms, in 9 MB that don't
grow with the height. One core takes about 0.1 s and 4 MB, and `STET_CORES=1` asks for that.

    stet build -o tmp/darkroom && cd tmp

    ./darkroom scene scene.ppm --seed 2      # paint a monarch
    ./darkroom shoot scene.ppm shot.raw      # sample it through the sensor
    ./darkroom develop shot.raw picture.ppm
    ./darkroom measure scene.ppm shot.raw

The last command develops the raw file both ways, and compares each picture with the scene:

    method          RMS error          PSNR  false colour
    homogeneity          3.85      36.43 dB         4.67%
    bilinear             9.67      28.42 dB        15.63%

RMS error is in 8-bit codes. False colour is the share of pixels whose red or blue, relative to their
green, is off by more than 12 codes.

| Command | Options |
|-|-|
| `scene PICTURE` | `--width`, `--height`, and `--seed`, which cycles through five species |
| `shoot SCENE RAW` | `--exposure` in percent, `--light R,G,B`, `--stuck` photosites per million, and `--seed` for where they are |
| `develop RAW PICTURE` | `--method homogeneity` or `bilinear`, `--curve natural`, `vivid` or `linear`, `--exposure`, `--light` and `--crop X,Y,WIDTH,HEIGHT` |
| `measure SCENE RAW` | `--exposure` and `--light` |
| `card RAW X Y WIDTH HEIGHT` | `--grey`, the code that the card should have on the natural curve |

Pictures are 8-bit binary PPM files, and `shoot` takes your own too. Any file can be `-`:

    ./darkroom shoot scene.ppm - --exposure 300 | ./darkroom develop - bright.ppm --curve vivid

It exits with 1 if it refuses a file's contents, and with 2 for a wrong argument, or a file that it
can't read or write. `develop` and `scene` won't replace a raw file, even a damaged one, and exit with 2
if you name one as the output. `shoot` will.

## One part of a picture
Give `--crop` the top left pixel of a rectangle, counted from 0, and its size:

    ./darkroom develop shot.raw scales.ppm --crop 401,275,200,150

That's a PPM of 200 by 150, with just the pixels that the full picture has there. A crop takes all of
`develop`'s other options, and can be any size from 1 by 1, so long as it's inside the picture. The
whole raw file is still checked, so it's refused for damage outside the crop too.

## From a grey card to a finished picture
A lamp is its strength in red, green and blue, as three whole percentages from 10 to 1000. This shoots
a grey card and the monarch under a warm lamp, at half the right exposure:

    { printf 'P6\n100 100\n255\n'; head -c 30000 /dev/zero | tr '\0' t; } > card.ppm   # all code 116
    ./darkroom shoot card.ppm card.raw --exposure 50 --light 130,100,60
    ./darkroom shoot scene.ppm dim.raw --exposure 50 --light 130,100,60

Give `card` the top left pixel and the size of a rectangle on the card. It prints a line that undoes both
the lamp and the exposure, for every shot of the batch:

    lamp=$(./darkroom card card.raw 20 20 60 60)    # --light 65,50,30
    ./darkroom develop dim.raw picture.ppm $lamp
    ./darkroom measure scene.ppm dim.raw $lamp      # the RMS error is 3.89, and 27.43 without it

The default `--grey` is 116, an 18% card. `card` exits with 1 if the card is blown, or if a figure is out
of range. The rectangle has to be at least 2 by 2, and inside the picture.

`develop` and `measure` multiply each colour's light by `--exposure`, from 10 to 1000 percent, and
divide it by the lamp's figure. That comes before anything clips, so `--exposure 50` brings back a
monarch's orange from a shot at 200%.

A photosite that's full has lost its true value. It takes the highest corrected light among itself and
the photosites that touch it, so that darkened white doesn't turn pink. That's a guess, and a blown colour
can still shift in hue.

## The stages
The sensor has 12-bit photosites, in a mosaic of green and blue over red and green. Its file format
is at the top of src/raw.stet.

1. **Repair** (src/repair.stet). A photosite that reads as dark or full, unlike its neighbours of the
   same colour, gets the mean of the two opposite ones that agree best. It's left alone if the
   photosites that touch it stand out too, as they do in a thin line or a glint. If everything within two
   pixels of it is one flat colour, or two that meet at an upright or level edge, it gets its own side's
   reading, however little it differed.
2. **White balance** (src/balance.stet), with the levels and gains in the raw file's header, and the
   exposure and the lamp. Full photosites are then raised (src/highlights.stet).
3. **Density** (src/density.stet). Light goes on a logarithmic scale, where shading doesn't change
   the differences between colours.
4. **Interpolation** of those differences, once horizontally and once vertically (src/difference.stet).
5. **Homogeneity** (src/homogeneity.stet). Each pixel takes the direction in which its neighbourhood
   is more uniform in brightness and colour.
6. **Median filtering** of the colour differences, three times (src/median.stet).
7. **Rims** (src/rims.stet). Where white meets a bright colour, a pixel that's darker than all of the
   nearby photosites of some colour is lifted to them. That takes away dark dots. Beside dark detail,
   a red or blue photosite that's far below all eight that touch it still gets their brightness.
8. **A tone curve** (src/tone.stet).

src/repaired.stet, src/mosaic.stet, src/directed.stet and src/develop.stet chain them through rolling
buffers. The bilinear method replaces stages 3 to 7.

### A rim or a thin dark line?
Blue photosites read as little in yellow as in black, so the readings can't always tell. The rule is that
**three photosites in a straight row, all much darker than the other six in their square, are a dark line**.
Much darker means by three stops, or by half of the contrast nearby. Such a line stays dark, and nothing
within two or three pixels of it is lifted. So these are the limits:
- Within five pixels of something dark, only the worst dots go, so a rim can be a little uneven there.
  A pixel that touches a dark line can be as dark as the line.
- A bright colour that gives such a row can keep a dot. That's a slanting stripe of green or purple that's
  under three pixels wide, the tip of red or blue where it runs into the picture's border, or a red or
  blue spot of six pixels or fewer.
- A dark speck on white that has no such row, and is three pixels at most, can come out as a bright colour.

## Speed
- After repair, rows are cut into strips that stay in the processor's nearest cache, and are laid out
  so that each vector has one colour (src/strip.stet).
- With AVX-512, densities and tone curves are worked out by arithmetic that's fitted to their tables
  as the program is built (src/parabolas.stet, src/staircase.stet). Other processors use the tables.
  `DARKROOM_WIDE_VECTORS=true` or `false` overrules that choice, which never changes the picture.
- A correction is free, unless it takes a full photosite below white. Raising those adds about a
  quarter to the processor's time.
- The cores share ordinary files in bands of rows (src/bands.stet, src/stored.stet), and `develop`
  syncs its picture while it's still writing it (src/relay.stet). One core does the work if a file is
  a pipe, if the output is a link or a device, or for a crop.
- A crop only repairs and balances the rows in and near it, and only demosaics the strips that it's in.
  For 500 by 500 out of twenty megapixels, most of the time goes on reading and checking the file. That's
  about a tenth of the whole picture's processor time, or a sixth for bilinear. It's more from a pipe,
  and about half at worst, against a bilinear picture that's sent to /dev/null.

slow/batch.sh times twenty photographs of 5,472 by 3,648. They take about 0.9 s to develop, much of
which is the disk's, and 0.5 s to measure. With AVX2 alone, that's 1.3 s and 1.2 s.

## What's proved
src/shot.stet defines the picture that a whole shot has to give, from src/model.stet's exact arithmetic
for each pixel. The pipeline is the code that turns rows of readings into rows of pixels. The proofs hold
for every input, but they have three gaps:
- They're about runs that finish, except where they rule out a crash.
- The command around the pipeline, which hands it the rows and the options and saves its pixels, is only tested.
- They don't say that the picture is like the scene, or that it has less false colour than bilinear's.
  Where fine scales alternate between two colours, it can have more (REVIEWS.md).

**The picture**
- The pipeline streams out that whole picture, byte for byte (`Developer.develop`). That holds for both
  methods and every curve, size, calibration, exposure and lamp, with the tables or the fitted arithmetic.
- It can start at any even row and take any run of columns, and each byte is still the one at that place
  in the full picture. Asking it for the right rows and columns for `--crop` is only tested.
- Mirroring just the mosaic at the borders gives the same result as mirroring at each later stage, up to
  the median filter (src/borders.stet).
- The median filter picks the true median of its nine values.
- No stage allocates memory, from repair to the finished pixels. That the whole command's memory doesn't
  grow with the height is only tested.

**Flat patches and highlights** (src/promises.stet). The options *dim* a colour if the exposure and the lamp
take away more of its light than the header's gain adds, as `--exposure 50` does to green.
- A flat patch stays flat, ten pixels or more inside its edge. No colour of it comes out darker for
  higher readings or a higher `--exposure`.
- If that patch is full in all three colours, it's exactly neutral, whatever the options. It's white unless
  they dim all three.
- A photosite that's still full after repair gives 255 in its own colour, whatever is beside it, unless
  that colour is dimmed.
- An uneven highlight stays bright inside. If the densities for eight pixels around are all within some
  amount of white, homogeneity's pixel is within seven times that. That says nothing of a highlight's rim,
  which can take on a strong colour. A bilinear colour is never darker than all of its nearest photosites.
- White balance and the tone curves never wrap round. A higher level never comes out darker, and the top
  one comes out white unless it's dimmed.
- The exposure and the lamp are applied to within one level in 4,095, before light is clipped or a full
  photosite is raised. With those options left out, raising changes nothing.

**Repair** (src/repair_promises.stet)
- The exposure and the lamp never change what it decides.
- It only changes a photosite that reads as dark or full, and never to a reading beyond all of its eight
  neighbours of the same colour.
- A lone stuck photosite in a flat patch leaves no trace, in any picture that's at least 4 by 4. It and
  all those within two pixels come out with the patch's readings, if the patch is healthy for two more.
- Nor does one beside an upright or level edge between any two flat colours, if it's two pixels or more
  from the borders.
- Unless everything within two pixels of it runs straight like that, it leaves a photosite alone if two of
  its eight neighbours read within 16 of it. So a dead one in uneven deep shadow stays, and can show if you
  brighten the picture.
- If a stuck photosite differs from a flat patch by more than 32, it gets the patch's reading even if one
  other nearby is stuck at the same reading. There's one exception: a photosite in the two outermost rows or
  columns, when the other is a neighbour of its colour two further in. Larger clusters, and stuck
  photosites among detail, can be missed.
- It spares a mark whose photosites all have the same full or dark reading, if that's a rectangle of at
  least 2 by 2, or a one-pixel line in any direction apart from its ends. That's proved two pixels or more
  from the borders, where no colour of the ground is as white, or as black, as the mark with no options.

**The grey card** (src/card.stet)
- Each figure is the exact mean light of the rectangle's repaired photosites of that colour, as a percentage
  of the grey's. It's rounded to the nearest, with halves up.
- The card is refused as blown if any of them is still full, even a stuck one that repair missed. Otherwise
  it's refused if a figure is out of range, and accepted if none is.

**Outputs** (src/output.stet)
- Only `shoot` can save a file without first passing the check for a raw file. A file that the check opens
  is taken for one just when it begins with the signature. That it opens every ordinary file, and then
  refuses a raw one, is only tested.

**Raw files** (src/well_formed.stet). These suppose that nobody changes the file while it's read. What
happens if someone does is only tested.
- A header or a row is accepted if it's well formed, checksum included, and refused if it isn't. Its fields
  and readings are decoded exactly. No bytes can crash that, or the reading of a PPM header.
- A good file is no longer well formed if it's cut short, lengthened, or has any one byte changed.
- When a file is read in order, its last row only passes if the whole file is well formed. That a crop or
  a card reads on to that row is only tested.
- When the cores share a file, its header and size are checked first, and their bands have every row once.
  If every band's rows pass, the whole file is well formed.

## What's checked as it runs
- The build checks the fitted arithmetic against the tables at every level, and that the densities and
  each curve climb.
- Each read of the buffers of readings, of repaired rows and of light checks that the row is there, and
  each step of a strip checks that it's the next one. The proofs rest on those checks.
- Each band checks that it read its rows in one run, and that all of its own have passed. A shared save
  checks that as many bands were written as there are.

## What's only tested
- That a good file gets a picture, and never trips one of those checks or another guard.
- The code around the pipeline, in src/main.stet and src/relay.stet: that it hands over the file's
  header and rows and the chosen options, runs every band, and writes the pixels where they belong.
  So is reading a lamp from the command line, and that `card` checks the whole file before it answers.
- Reading `--crop`, rejecting one outside the picture, dropping the row above an odd top, and checking the
  rest of the file before a crop's last row goes out. Generated crops match the whole-image pictures.
- The values in the tables of densities and tone curves, and the light of a grey code, which the proofs
  share with the code. Each table is compared with floating point at every level.
- The streamed picture also matches a second version of the stages on whole images
  (test/whole_image.stet), which shares nothing with src/. That's tried on generated readings, at
  every size up to 6 by 6, and where strips and bands meet. The built program is tried with every
  method and curve, seven calibrations, five corrections, and both the tables and the fitted arithmetic.
  slow/without_avx512.sh does the same for the AVX2 instructions, outside the gate.
- `card` agrees with a plain mean over the whole repaired image.
- `measure` agrees with a plain tally of the whole-image pictures, however the rows are cut into bands.
  `scene`, `shoot` and the rows of a PPM file are only tested too.
- A refused file exits with 1. An output file that you name is either finished or left as it was, also when
  the cores share it. Standard output can get part of a picture, even if it's redirected to a file.
- A single stuck photosite is repaired beside a slanting edge, if both sides are midtones in its colour.
  Thicker lines and small discs survive repair, and so do marks of a white that only fills the green
  photosites. A single pixel that juts out from a larger disc reads just as a stuck one beside an edge does.
- Where white meets yellow 255,220,0 in an edge, a spot or a stripe, every pixel's brightest colour is at
  least 210, and with orange 232,108,16, at least 125. Other bright colours get 180, within the limits
  above. Dark lines that are one pixel wide stay dark on white.
- If another shot is written over a raw file while it's read, `develop` and `measure` give one shot's
  whole answer, or exit with 1 (test/overwritten.sh). Each row's checksum follows on from the last, and the
  bands have to agree on those where they meet. So it's as sure as a CRC-32 is.
- An output that's also an input is rejected, also through a link or a redirection (test/same_file.sh).
- An output that's a raw file is left alone, also through a link, or if it only turns up while the
  picture is being made (test/raw_output.sh).
- At the default size, each species has under half of bilinear's error and false colour, also under a
  warm lamp that's undone.
- 5,472 by 3,648 develops in under ten seconds. From file to file, a crop of 500 by 500 takes under half
  of its processor time (test/crop.sh, which needs GNU time for that). A picture under 32 pixels wide is
  much slower for its size.
- No command takes 2 MB more for a picture that's 10 or 50 times as tall, with pipes or with shared
  files (test/memory.sh, which needs GNU time).
