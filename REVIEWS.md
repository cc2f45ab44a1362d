# Reviews

## 2027-01-07, after the crop ticket (d4844b8)
I found one bug, and it isn't in the crop.

### Bug: fine scales of two colours get more false colour than with bilinear
The input is stripes of near-black and orange, each three pixels wide, as a scale is:

    python3 -c "import sys; sys.stdout.buffer.write(b'P6 60 60 255 ' + bytes([25,20,15]*3 + [230,120,20]*3) * 600)" > s.ppm
    darkroom shoot s.ppm s.raw --stuck 0
    darkroom measure s.ppm s.raw

The right answer has less false colour for homogeneity than for bilinear. That's rule 6 in NOTES.md,
which makes no exception, and README.md invites a collector's own pictures. The program gives twice as much:

    method          RMS error          PSNR  false colour
    homogeneity         21.66      21.42 dB        93.33%
    bilinear            22.04      21.27 dB        47.50%

Moved by three pixels, those stripes are about a tie, but other pictures lose without any such alignment:

| Picture | False colour, homogeneity and bilinear | RMS error |
|-|-|-|
| Shaded scales in staggered rows, each 200,30,30 or 30,160,40 at random | 65% and 50% | 41.3 and 23.5 |
| Smooth slanting waves of 230,120,20 and 240,235,220, 8 pixels apart | 68% and 39% | 18.4 and 11.2 |

Homogeneity did win on the five painted species, and on random orange or yellow scales among black ones.
SPEC.md allows some error in the finest detail, so the owner may prefer to narrow rule 6.

### For the owner to decide
I saw each of these. README.md or NOTES.md names the gap behind all but the last.

1. **A raw file that's overwritten in place can give a mix of two photographs, with exit 0.** While
   `develop a.raw out.ppm` ran on 5,472 by 3,648, I ran `dd if=b.raw of=a.raw bs=4M conv=notrunc`. In 22 runs of
   30, the picture was neither shot's. A later one had 2,720 rows of one and 928 of the other. A crop refused
   the file every time. `cp` over it gave exit 2, and `mv` gave the old picture.
2. **`cat a.raw | darkroom develop - a.raw` replaces the raw file with its picture,** and exits with 0. With
   `--crop`, only the crop is left. Naming any other raw file as the picture replaces that too.
3. **A refused file leaves half a picture in a redirected output.** `develop cut.raw - --crop 0,0,500,500 > out.ppm`
   exits with 1, and leaves 744,015 of 750,015 bytes. Rule 4 says never in a file, and only excuses pipes.
4. **Dead photosites in shadows aren't repaired, and brightening shows them.** Flat code 60, shot with
   `--exposure 10 --stuck 3000` and developed with `--exposure 1000`, has dots of 0,0,0 and 60,93,92.
   Rule 7's exceptions in NOTES.md leave this out.
5. **Stuck clusters survive, and `card` then calls a well-exposed card blown,** and asks for a shorter exposure.
   On a card of 1,500 by 1,000, that was 0 of 40 seeds at the default `--stuck`, 2 at 1000 and 19 at 3000.
   Three in a row, or a whole stuck column, come out white.
6. **Repair and demosaicing spoil some bright detail.** A blown one-pixel speck vanishes. A white diagonal line
   on near-black comes out as 100,255,100, and the rim of a blown disc on green as 58,255,2.
7. **One kind of crop misses the ticket's "under half".** From a pipe to /dev/null with bilinear, it takes 52 to 57%
   of the whole picture's processor time. The other 11 mixes of method, input and output take 6 to 38%.
8. **An interrupted run leaves a hidden file,** as large as what it had written.
9. **`measure` hangs without a word if one `tee` feeds both of its files.** After `mkfifo f`,
   `scene - | tee f | shoot - - | measure f -` stalls at the default width, and works at 1,200.

### What I tried that was right
- About 170,000 random crops of 6,900 generated raw files match the full picture, with odd calibrations, every
  option, and both tables and fitted arithmetic. So does every run of rows in pictures 2 to 26 high.
- A raw file cut at every length, changed in every byte, or doubled is refused by `card` and by five crops.
  The old output stays, also through a link, and a pipe never gets the whole crop.
- Malformed, huge and outside crops; 19 ways to name a bad output or input, or the input as the output; odd
  file names and PPM headers; a full disk, a slow pipe, and twelve runs that write one file at once.
- 65,535 by 301, 2 by 10,000,001, a header that promises the largest size, and the largest seeds and exposure.
- `measure` agrees with a tally in Python on 40 random pictures, and 600 flat colours come back flat and
  within one code. README.md's figures for error and for the card are as printed.
