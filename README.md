# Butterfly Wing Darkroom
This command develops raw photographs of butterfly wings into finished pictures. A wing's fine scales
break into false rainbows under simple developing, and the darkroom is made to keep them out.

A camera's sensor is a grid of *photosites*, one for each pixel. A photosite measures just one of red,
green and blue, and a *raw file* holds those readings. Developing has to work out each pixel's other
two colours from its neighbours, which is called *demosaicing*. It also has to repair *stuck*
photosites, which read as dark or as full whatever they see.

The sensor here is an invented one, so the darkroom can also paint a butterfly, photograph it, and
measure how near the developed picture comes to the original.

## Developing a photograph
Build the program from the project's folder. Then paint a monarch, photograph it and develop the shot:

    stet build -o tmp/darkroom && cd tmp

    ./darkroom scene scene.ppm --seed 2
    ./darkroom shoot scene.ppm shot.raw
    ./darkroom develop shot.raw picture.ppm

The finished picture is picture.ppm. Pictures are 8-bit binary PPM files, in which each colour has a
*code* from 0 to 255, and `shoot` takes your own too. Twenty megapixels develop in well under a second.

To see how good the picture is, compare it with the scene:

    ./darkroom measure scene.ppm shot.raw

That scores the darkroom's own method, *homogeneity*, and the simple one, *bilinear*:

    method          RMS error          PSNR  false colour
    homogeneity          3.85      36.43 dB         4.67%
    bilinear             9.67      28.42 dB        15.63%

RMS error is in codes, and a higher PSNR means less of it. False colour is the share of pixels whose
red or blue, relative to their green, is off by more than 12 codes.

| Command | Options |
|-|-|
| `scene PICTURE` | `--width`, `--height`, and `--seed`, which cycles through five species |
| `shoot SCENE RAW` | `--exposure` in percent, `--light R,G,B`, `--stuck` photosites per million, and `--seed` for where they are |
| `develop RAW PICTURE` | `--method homogeneity` or `bilinear`, `--curve natural`, `vivid` or `linear`, `--exposure`, `--light` and `--crop X,Y,WIDTH,HEIGHT` |
| `measure SCENE RAW` | `--exposure` and `--light` |
| `card RAW X Y WIDTH HEIGHT` | `--grey`, the code that the card should have on the natural curve |

### One part of a picture
Give `--crop` the top left pixel of a rectangle, counted from 0, and its size:

    ./darkroom develop shot.raw scales.ppm --crop 401,275,200,150

That's a picture of 200 by 150, with just the pixels that the full one has there. A crop takes all of
`develop`'s other options, and can be any size from 1 by 1, so long as it's inside the picture. The
whole raw file is still checked, so it's refused for damage outside the crop too.

### Correcting the lamp and the exposure
A lamp is its strength in red, green and blue, as three whole percentages from 10 to 1000. This shoots
a grey card and the monarch under a warm lamp, at half the right exposure:

    { printf 'P6\n100 100\n255\n'; head -c 30000 /dev/zero | tr '\0' t; } > card.ppm   # all code 116
    ./darkroom shoot card.ppm card.raw --exposure 50 --light 130,100,60
    ./darkroom shoot scene.ppm dim.raw --exposure 50 --light 130,100,60

Give `card` the top left pixel and the size of a rectangle on the card. It prints a line that undoes both
the lamp and the exposure, for every shot of the batch:

    lamp=$(./darkroom card card.raw 20 20 60 60)    # --light 65,50,30
    ./darkroom develop dim.raw picture.ppm $lamp
    ./darkroom measure scene.ppm dim.raw $lamp      # the RMS error is 3.89, and 27.43 without it

The default `--grey` is 116, an 18% card. The rectangle has to be at least 2 by 2, and inside the picture.
`card` exits with 1 if a figure is out of range, or if the card is *blown*, which means that so much light
fell on it that a photosite is full.

`develop` and `measure` multiply each colour's light by `--exposure`, from 10 to 1000 percent, and
divide it by the lamp's figure. That comes before anything clips, so `--exposure 50` brings back a
monarch's orange from a shot at 200%.

### Files and exit codes
Any file can be `-`, for standard input or output:

    ./darkroom shoot scene.ppm - --exposure 300 | ./darkroom develop - bright.ppm --curve vivid

The darkroom exits with 1 if it refuses a file's contents, and with 2 for a wrong argument, or a file that
it can't read or write. An output file that you name is either finished or left as it was. Standard
output can get part of a picture, even if it's redirected to a file.

It exits with 2 rather than write over a file that it's reading. `develop` and `scene` won't replace any
raw file either, even a damaged one, but `shoot` will.

## Limits that affect a photograph
**Size.** A picture is 2 to 65,535 pixels wide, and 2 to 4,294,967,295 high. Only a crop can be smaller.

**Fine detail.** Some error survives in the finest detail. Scales that alternate between two colours
can even have more false colour than they do with bilinear.

**Highlights.** A full photosite has lost its true value, and the darkroom can only guess it.
- Colours clip one at a time, so an overexposed colour shifts in hue on its way to white. Darkening undoes
  that only as far as its photosites weren't full.
- Against a much darker ground, the outer pixels of a highlight can take on a strong colour. A diagonal
  line that's one pixel wide, and only lies on green photosites, comes out green or magenta.

**Stuck photosites that stay.** Repair would rather keep detail than remove every one. So a painted species
keeps a few, and a cluster can make `card` call a good card blown. It can miss:
- three or more that are near each other and stuck the same way, or two at an edge
- one that touches a line, or is among bright and varied detail
- a dead one in uneven deep shadow, which can show if you brighten the picture
- one in the two outermost rows or columns, if a neighbour of its colour two further in is stuck the same way
- any in a picture that's under four pixels wide or high.

**Detail that's taken for stuck photosites.** Repair can remove these, if they're blown or black:
- a speck of one or two pixels, or a mark of up to 3 by 3 on a ground that's as blown or as black in some colours
- the tip of a line, or a pixel that juts out from a line, from an upright or level edge, or from a larger disc
- a thin slanting line that's only blown or black in one colour.

**Dark dots where white meets a bright colour.** The darkroom lifts these, but blue photosites read as little
in yellow as in black, so it can't always tell such a rim from a thin dark line. It takes three photosites in
a straight row for a line if they're all much darker than the other six in their square. A line stays dark,
and nothing within two or three pixels of it is lifted.
- Within five pixels of something dark, only the worst dots go, so a rim can be a little uneven there.
  A pixel that touches a dark line can be as dark as the line.
- A bright colour that gives such a row can keep a dot. That's a slanting stripe of green or purple that's
  under three pixels wide, the tip of red or blue where it runs into the picture's border, or a red or
  blue spot of six pixels or fewer.
- A dark speck on white that has no such row, and is three pixels at most, can come out as a bright colour.

## What's proved, and what's only tested
The compiler proves these for every input. They're about the *pipeline*, which turns rows of readings into
rows of pixels, and about the code that reads a raw file. They cover the runs that finish.

- **The picture.** Working a few rows at a time gives, byte for byte, the picture that the same stages
  define for the whole image, borders included. That holds for every option, and for any part of the picture.
- **Flat colour.** A flat patch stays flat, ten pixels or more inside its edge. It never comes out darker
  there for more light or a higher `--exposure`.
- **Highlights.** White balance and the tone curves never wrap round to dark. Inside a flat patch that's
  blown in all three colours, the picture is exactly neutral.
- **Repair.** It only changes a photosite that reads as dark or full, and no option changes what it decides.
  A lone stuck one leaves no trace on a flat colour, in a picture of at least 4 by 4. Nor does it beside an
  upright or level edge between two flat colours, if it's two pixels or more from the borders. That far in,
  repair spares a blown or black rectangle of at least 2 by 2, and a one-pixel line apart from its ends, if
  all of the mark reads the same and no colour of its ground is as white or as black.
- **The grey card.** Each figure is the mean light of the card's repaired photosites of that colour, as a
  percentage of the grey's, rounded to the nearest. It's refused just when one of them is full, or a figure
  is out of range.
- **Damaged raw files.** A raw file only passes its checks, from the header to the last row, if it's well formed.
  A good one no longer is if it's cut short, lengthened or changed in any one byte. That supposes that nobody
  changes it while it's read.

These are only tested:

- **That the picture looks like the scene.** At the default size, each painted species has under half of
  bilinear's error and false colour. Rims have no dark dots, and thin dark lines stay dark, within the limits
  above. Repair copes with slanting edges between midtones, and spares thicker lines and small discs.
- **The command around the pipeline.** That's reading the options, handing over the right rows and columns,
  checking the file to its end, saving the pixels, and the exit codes. It includes that a good file always
  gets a picture, and all of `scene`, `shoot` and `measure`'s scoring.
- **That your files are safe.** An output is finished or left as it was, and never replaces an input. No
  picture replaces a raw file. If another shot is written over a raw file while it's read, you get one shot's
  whole answer or a refusal, which is as sure as a CRC-32 checksum is.
- **Speed and memory.** A photograph of twenty megapixels develops within ten seconds, and memory doesn't
  grow with the height.

## For programmers
AGENTS.md says where things are and how to work here. NOTES.md has the rules that must always hold, and
the smaller ones that this page leaves out.

### The stages
The sensor has 12-bit photosites, in a mosaic of green and blue over red and green. Its file format
is at the top of src/raw.stet. Everything runs in integers.

1. **Repair** (src/repair.stet, which lists its rules in order). A dark or full photosite gets its own side's
   reading if everything within two pixels of it is one flat colour, or two that meet at an upright or level
   edge. Otherwise, if it's unlike its neighbours of the same colour, it gets the mean of the two opposite ones
   that agree best. That spares it if the photosites that touch it stand out too, as in a thin line or a glint.
2. **White balance** (src/balance.stet) uses the levels and gains in the raw file's header, and the exposure
   and the lamp. A photosite that's still full then takes the highest light among itself and those that touch
   it, before any of them is raised, so that darkened white doesn't turn pink (src/highlights.stet).
3. **Density** (src/density.stet) puts light on a logarithmic scale, where shading doesn't change
   the differences between colours.
4. **Interpolation** (src/difference.stet) finds those differences, once horizontally and once vertically.
5. **Homogeneity** (src/homogeneity.stet) gives each pixel the direction in which its neighbourhood
   is more uniform in brightness and colour.
6. **A median filter** (src/median.stet) goes over the colour differences three times.
7. **Pits** (src/pits.stet) are red or blue photosites that are far below all eight that touch them. Their
   pixels get the brightness of those eight, which takes away the worst dark dots.
8. **Rims** (src/rims.stet) are where white meets a bright colour. A pixel there that's darker than all of the
   nearby photosites of some colour is lifted to them, unless a line is near that's darker by three stops, or
   by half of the contrast around it.
9. **A tone curve** (src/tone.stet) gives the codes.

The bilinear method replaces stages 3 to 8, and works on linear light.

### Speed
On four cores with AVX-512, twenty megapixels develop in about 45 ms and 9 MB. One core takes about 0.1 s
and 4 MB, and `STET_CORES=1` asks for that. A picture under 32 pixels wide is much slower for its size.

- After repair, rows are cut into strips that stay in the processor's nearest cache, and are laid out
  so that each vector has one colour (src/strip.stet).
- With AVX-512, densities and tone curves are worked out by arithmetic that's fitted to their tables
  as the program is built (src/parabolas.stet, src/staircase.stet). Other processors use the tables.
  `DARKROOM_WIDE_VECTORS=true` or `false` overrules that choice, which never changes the picture.
- A correction is free, unless it takes a full photosite below white. Raising those adds about a
  quarter to the processor's time.
- The cores share ordinary files in bands of rows (src/banded.stet), and `develop` syncs its picture while
  it's still writing it (src/relay.stet). One core does the work if a file is a pipe, if the output is a link
  or a device, or for a crop (src/streamed.stet).
- A crop only repairs and balances the rows in and near it, and only demosaics the strips that it's in. From
  file to file, 500 by 500 anywhere in 5,472 by 3,648 has to take under half of the whole picture's processor
  time. It takes about a tenth, or a sixth for bilinear, mostly to read and check the file. It's more from a
  pipe, and about half at worst, against a bilinear picture that's sent to /dev/null.

slow/batch.sh times twenty photographs of 5,472 by 3,648. They take about 0.9 s to develop, much of
which is the disk's, and 0.5 s to measure. With AVX2 alone, that's 1.3 s and 1.2 s.

### More on the proofs and tests
src/shot.stet defines the picture that a whole shot has to give, from src/model.stet's exact arithmetic for
each pixel. `stet prove --list-claims` lists every claim, and these are the places to start:

| Where | What else is proved there |
|-|-|
| src/develop.stet | `Developer.develop` gives that picture, from any even row and for any run of columns. No stage allocates memory. |
| src/borders.stet | Mirroring just the mosaic at the borders gives the same result as mirroring at each later stage, up to the median filter. |
| src/promises.stet | A photosite that's still full after repair gives 255 in its own colour, unless the options take away more of that colour's light than its gain adds. If the densities for eight pixels around are all within some amount of white, homogeneity's pixel is within seven times that. A bilinear colour is never darker than all of its nearest photosites. |
| src/repair_promises.stet | Repair never gives a reading beyond all of a photosite's eight neighbours of its colour. In a picture of at least 4 by 4, a stuck one that differs from a flat patch by more than 32 gets the patch's reading, even if one other nearby is stuck at the same reading. The exception is the limit in the two outermost rows and columns, which the owner has accepted. |
| src/balance.stet | The exposure and the lamp are applied to within one level in 4,095, before anything clips. |
| src/raw.stet, src/well_formed.stet | A header or a row is accepted just when it's well formed, and is decoded exactly. No bytes can crash that, or the reading of a PPM header. |
| src/main.stet, src/output.stet | Only `shoot` can save a file without first passing the check for a raw file. That the check looks at every ordinary file, and refuses a raw one, is only tested. |

The proofs rest on some checks that run. The build checks the fitted arithmetic against the tables at every
level, and that the densities and curves climb. Each read of a rolling buffer checks that its row is there,
and each step of a strip that it's the next one. Each band checks that it read all of its rows in one run,
and a shared save that every band was written. That a good file never trips one is only tested.

The proofs share the tables of densities and tone curves with the code, so tests compare those with floating
point at every level. Other tests compare the pictures, crops, cards and scores with test/whole_image.stet,
a plain second version of the stages. test/bit_for_bit.stet does that for the built program's pictures, and
slow/without_avx512.sh for its AVX2 instructions, outside the gate.

The tests of rims ask that each pixel's brightest colour is at least 210 where white meets yellow 255,220,0,
125 with orange 232,108,16, and 180 with other bright colours. test/memory.sh asks that no command takes 2 MB
more for a picture that's 10 or 50 times as tall. It needs GNU time, and so do test/crop.sh's timings.
