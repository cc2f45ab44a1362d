# Reviews

## 2027-01-07, after the crop ticket (d4844b8)
I found one bug, and it isn't in the crop.

### Bug: fine scales of two colours get more false colour than with bilinear
The input is stripes of near-black and orange, each three pixels wide, as a scale is:

    python3 -c "import sys; sys.stdout.buffer.write(b'P6 60 60 255 ' + bytes([25,20,15]*3 + [230,120,20]*3) * 600)" > s.ppm
    darkroom shoot s.ppm s.raw --stuck 0
    darkroom measure s.ppm s.raw

The right answer has less false colour for homogeneity than for bilinear. That's rule 6 in NOTES.md,
which makes no exception, and README.md invites a collector's own pictures. The program gives twice as much:

    method          RMS error          PSNR  false colour
    homogeneity         21.66      21.42 dB        93.33%
    bilinear            22.04      21.27 dB        47.50%

Moved by three pixels, those stripes are about a tie, but other pictures lose without any such alignment:

| Picture | False colour, homogeneity and bilinear | RMS error |
|-|-|-|
| Shaded scales in staggered rows, each 200,30,30 or 30,160,40 at random | 65% and 50% | 41.3 and 23.5 |
| Smooth slanting waves of 230,120,20 and 240,235,220, 8 pixels apart | 68% and 39% | 18.4 and 11.2 |

Homogeneity did win on the five painted species, and on random orange or yellow scales among black ones.
SPEC.md allows some error in the finest detail, so the owner may prefer to narrow rule 6.

### For the owner to decide
I saw each of these. README.md or NOTES.md names the gap behind all but the last.

1. **A raw file that's overwritten in place can give a mix of two photographs, with exit 0.** While
   `develop a.raw out.ppm` ran on 5,472 by 3,648, I ran `dd if=b.raw of=a.raw bs=4M conv=notrunc`. In 22 runs of
   30, the picture was neither shot's. A later one had 2,720 rows of one and 928 of the other. A crop refused
   the file every time. `cp` over it gave exit 2, and `mv` gave the old picture.
2. **`cat a.raw | darkroom develop - a.raw` replaces the raw file with its picture,** and exits with 0. With
   `--crop`, only the crop is left. Naming any other raw file as the picture replaces that too.
3. **A refused file leaves half a picture in a redirected output.** `develop cut.raw - --crop 0,0,500,500 > out.ppm`
   exits with 1, and leaves 744,015 of 750,015 bytes. Rule 4 says never in a file, and only excuses pipes.
4. **Dead photosites in shadows aren't repaired, and brightening shows them.** Flat code 60, shot with
   `--exposure 10 --stuck 3000` and developed with `--exposure 1000`, has dots of 0,0,0 and 60,93,92.
   Rule 7's exceptions in NOTES.md leave this out.
5. **Stuck clusters survive, and `card` then calls a well-exposed card blown,** and asks for a shorter exposure.
   On a card of 1,500 by 1,000, that was 0 of 40 seeds at the default `--stuck`, 2 at 1000 and 19 at 3000.
   Three in a row, or a whole stuck column, come out white.
6. **Repair and demosaicing spoil some bright detail.** A blown one-pixel speck vanishes. A white diagonal line
   on near-black comes out as 100,255,100, and the rim of a blown disc on green as 58,255,2.
7. **One kind of crop misses the ticket's "under half".** From a pipe to /dev/null with bilinear, it takes 52 to 57%
   of the whole picture's processor time. The other 11 mixes of method, input and output take 6 to 38%.
8. **An interrupted run leaves a hidden file,** as large as what it had written.
9. **`measure` hangs without a word if one `tee` feeds both of its files.** After `mkfifo f`,
   `scene - | tee f | shoot - - | measure f -` stalls at the default width, and works at 1,200.

### What I tried that was right
- About 170,000 random crops of 6,900 generated raw files match the full picture, with odd calibrations, every
  option, and both tables and fitted arithmetic. So does every run of rows in pictures 2 to 26 high.
- A raw file cut at every length, changed in every byte, or doubled is refused by `card` and by five crops.
  The old output stays, also through a link, and a pipe never gets the whole crop.
- Malformed, huge and outside crops; 19 ways to name a bad output or input, or the input as the output; odd
  file names and PPM headers; a full disk, a slow pipe, and twelve runs that write one file at once.
- 65,535 by 301, 2 by 10,000,001, a header that promises the largest size, and the largest seeds and exposure.
- `measure` agrees with a tally in Python on 40 random pictures, and 600 flat colours come back flat and
  within one code. README.md's figures for error and for the card are as printed.

## 2027-01-07, a second look at the same program (4937a8c)
I found three more bugs, all of them dots in the finished picture. The findings above still stand.

### Bug 1: dark dots where white meets a bright colour
The input is white and yellow, with a slanting edge between them, and no stuck photosites:

    python3 -c "import sys; sys.stdout.buffer.write(b'P6 60 60 255 ' + b''.join(bytes([255,255,255]*y + [255,220,0]*(60-y)) for y in range(60)))" > s.ppm
    darkroom shoot s.ppm s.raw --stuck 0
    darkroom develop s.raw - --crop 31,30,1,1 | tail -c 3 | od -An -tu1

The right answer is near 255,220,0, or between that and white, since nothing in the scene is darker. Bilinear
has a 255 in every pixel. Rule 3 in NOTES.md says that highlights never turn dark, and the notes only excuse
a strong colour at a rim, against a much darker ground.

The program gives **88,73,0**. There are 30 such dots, one in every other row, just on the yellow side of the
edge, and they look like stitching. Shot with `--exposure 400`, where red and green are full everywhere, that
pixel is 84,84,0. It doesn't take that angle, or so sharp an edge:

| Picture | Darkest pixel |
|-|-|
| A white disc of radius 20, on the monarch's orange, 232,108,16 | 88,56,15 |
| That disc, with its edge blurred over two pixels | 140,75,15 |
| A yellow spot of radius 3, on white | 44,39,0 |
| An upright yellow line, two pixels wide, on white | 54,49,0 |

The five painted species hardly show it, since their white dots lie on dark borders.

### Bug 2: dead photosites leave dark dots on a bright, flat colour
The input is a flat patch of the monarch's orange, with every option at its default:

    python3 -c "import sys; sys.stdout.buffer.write(b'P6 300 300 255 ' + bytes([232,108,16]) * 90000)" > s.ppm
    darkroom shoot s.ppm s.raw
    darkroom develop s.raw - --crop 227,82,1,1 | tail -c 3 | od -An -tu1

The right answer is 232,108,15, like the rest, by rules 2 and 7. It's a lone stuck photosite, far from any
border. README.md only warns of those in deep shadow, once they're brightened, as in item 4 above.

The program gives **122,51,0**, where bilinear gives 232,108,0, which nobody would notice. At 1,500 by 1,000
there are 16 such dots. Green 16,160,80 gets 23 of 0,80,35, and blue 10,100,230 gets 23 of 0,61,152. With
README.md's warm lamp at half exposure, undone by `--light 65,50,30`, yellow 240,200,35 gets dots of 74,59,0.

### Bug 3: a single stuck photosite beside a straight edge isn't repaired
The input is near-black and cream, with an upright edge. This seed makes just one photosite stuck:

    python3 -c "import sys; sys.stdout.buffer.write(b'P6 60 60 255 ' + bytes([25,20,15]*30 + [240,235,220]*30) * 60)" > s.ppm
    darkroom shoot s.ppm s.raw --seed 889
    darkroom develop s.raw - --crop 28,18,1,1 | tail -c 3 | od -An -tu1

The right answer is 25,20,15, as with `--stuck 0`. README.md says "A single stuck photosite is repaired beside
a straight edge". NOTES.md excuses two at an edge, or one among varied detail, but both sides here are flat,
and neither is blown.

The program gives **172,255,223**, a bright dot that stands clear of the edge. With `--seed 1993`, a dead one
leaves 4,3,0 at 31,8, in the cream. Of seven colours, taken in pairs, 26 of the 42 edges had a place within
three pixels where one stuck photosite changed the picture by over 30 codes. That count includes bug 2.

### For the owner to decide
I saw each of these.

1. **Repair erases marks of 2 by 2 and 3 by 3 on a pure colour.** A black square on 200,0,0 leaves no trace, at
   all four alignments for 2 by 2, and at three for 3 by 3. So does a white one on 255,220,0, shot at 400%.
   README.md leaves such grounds out of its proof, but NOTES.md only gives up specks of one or two pixels.
   Some of these read just as one stuck photosite would, so it may be the notes that have to change.
2. **The painted species keep a few stuck photosites at the default settings.** Of about 130 in each, 1 to 5
   are off by over 60 codes. Repair also changes 1 to 20 healthy ones by over 80. With `--stuck 0`, the kite's
   255,255,251 at 938,876, in the rim of a white dot, comes out as 19,25,32.
3. **A PPM with a line break after its last pixel is refused,** as is one whose header has Windows line endings.
   Both get "there's more data after its last row", which doesn't help with the second.
4. **Twenty megapixels can take over README.md's ten seconds,** but only in an odd shape. A black picture that's
   31 wide took 11.5 s on one core, against 0.9 s at 33 wide. The worst that I found at 5,472 wide was 3.6 s.

### What I tried that was right
- 1,500 runs each of `develop` and `measure` with 1 to 256 cores. Flipped bits, bad checksums where bands meet,
  zeroed blocks and tails, and swapped bands are all refused, with no hang, and the old output stays. Good
  files give the same answers on any number of cores.
- 400 runs that were interrupted, or stopped and continued, and 300 whose write failed at a random byte, left
  the old picture or the whole new one. So did running out of file descriptors.
- A raw file of 4.3 GB and its picture of 8.7 GB are the same from a file and from a pipe. The crop of its last
  rows matches, `measure` finds no error against that picture, and `card` reads its last rows.
- `scene` runs at 3,029 sizes and seeds. `shoot` matches exact fractions, byte for byte, on 400 random pictures.
- 1,177 cards under random lamps come back within one code of their grey. Blown white stays neutral under
  nine mixes of lamp and exposure.
- Closed and full standard streams, input that starts part way through a file, appended output, /dev/fd,
  a dangling link, names that are 255 bytes long or aren't UTF-8, swapped arguments, and repeated or odd options.
