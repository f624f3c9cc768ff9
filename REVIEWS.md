# Reviews

## 2027-01-08, at 0ed064b
There's one bug, which is about speed. I found no wrong count, lost finding, missed twin or panic.

### Bug: a million parts take over a minute and a half if many columns follow the model
**Input.** A million cars of 12 models, with 100 yes/no options that are fixed for each model. Model V7
fails ten times as often as the rest. This writes the file, of 214 MB. Run `tmp/main models.csv`.

```python
import random
r = random.Random(1)
options = [",".join("ny"[r.random() < 0.3] for _ in range(100)) for _ in range(12)]
print("model,machine,shift," + ",".join(f"o{i}" for i in range(100)) + ",result")
for _ in range(1_000_000):
    v, m, s = r.randrange(12), r.randrange(8), r.randrange(3)
    result = "fail" if r.random() < (0.1 if v == 7 else 0.01) else "pass"
    print(f"V{v},M{m},S{s},{options[v]},{result}")
```

**Right answer.** A report led by `model=V7`, in seconds. SPEC.md says that it "should search a million
parts in seconds", and no limit on columns is given. The file has only 288 different kinds of part.
Its size isn't the trouble: with the same cause, and 100 options drawn afresh for each car, it takes
0.5 s.

**What it did.** It found `model=V7`, after 97 s on four cores with AVX-512, where the year's five
million parts take 0.1 s.

| Variation | Time |
|-|-:|
| `--causes`, which finds one cause | 67 s |
| `--top 1` | 61 s |
| `--max-size 3` | 3 s |
| Just the first 2,000 parts | 13 s |
| 40, 60 and 80 options | 1 s, 7 s and 31 s |

### For the owner to decide
Each of these follows the rules as they're written, and could still hurt a user. I tried them all.
1. **Should `--causes` stop at a lucky finding when a real one is next?** M1 fails 600 of 50,000 parts
   of lot L1, and 3 of 20 of L2. M2 fails 480 of 50,000, and 2 of 20. The ordinary report has
   `machine=M1` second, with no warning. `--causes` gives no cause at all: "Stopped at lot=L2, which
   could be chance." With `--min-parts 50`, M1 is cause 1, with an excess of 121.
2. **Should failures that come in runs be allowed for?** In 100 files of 5,000 parts, with lots used in
   turn and failures in random runs of ten, `--causes` named a cause in 97. There was none to find.
   Without the runs, it named none.
3. **Should rows that are included twice get a warning?** With the rows of those files that had no
   runs written twice, it named a cause in 19 of 100. A second copy of the header is refused.
4. **Should a cell that swallows rows get a warning?** A lone `"`, such as a ditto mark, opens a cell
   that runs to the next one. That's valid CSV, so these five rows give "2 parts, 0 failed", and
   nothing says that three failures are gone.

       machine,note,result
       M1,",fail
       M1,,fail
       M1,,fail
       M2,",pass
       M2,,pass

5. **Should a last row with no line ending get a warning?** If `fail,L17` is cut to `fail,L1`, then
   `--only lot=L1` counts that failure as L1's.
6. **NOTES.md's two open questions stand.** `--only machine=M1` is refused for a result of `rework` on
   M2, and says "Left out: 1 part" for a blank row, though every part of M1 has a result.

### What I tried
- About 19,000 generated files of up to 60,000 parts, of which 4,400 had findings, against a new plain
  search in Python. Titles, order, counts, twins, excess and warnings all matched. They mixed `--only`,
  `--causes`, the minimums and the words for missing information with serial numbers, blank rows, each
  separator, quotes and cells of several lines. Each was read from a file and from a pipe, one with
  AVX-512 and one without.
- 3,000 damaged or cut files of 900 KB. Each was refused exactly when a separate check said that it
  should be, with the same message from a file and from a pipe.
- `--only` inside the year's five million parts. All 42 reports that I compared matched those of
  filtered files, and the slowest of 58 runs took 8 s.
- A file that's replaced, rewritten, emptied or deleted during a run, a link, standard input that's
  partly read, a full disk, the report piped back in, the largest numbers, and control characters.

## 2027-01-08, a second review, at 75637df
The code is the same as above, so that review's bug and questions stand. There's one more bug, which is
also about speed. I found no wrong count, lost finding, missed twin or panic.

### Bug: 2,000 parts take over two and a half minutes if they have many rare alarms and a bad lot
**Input.** Lots of 50 parts, and 150 yes/no alarms that each go off for one part in a thousand. Lot L7
fails 90% of the time, and the rest 2%. This writes the file, of 625 KB. Run `tmp/main alarms.csv`.

```python
import random
r = random.Random(1)
print("lot,machine," + ",".join(f"alarm{i}" for i in range(150)) + ",result")
for part in range(2000):
    lot = part // 50
    alarms = ",".join("ny"[r.random() < 0.001] for _ in range(150))
    result = "fail" if r.random() < (0.9 if lot == 7 else 0.02) else "pass"
    print(f"L{lot},M{r.randrange(8)},{alarms},{result}")
```

**Right answer.** A report about L7, in seconds at most. SPEC.md allows that for 500 times as many
parts, and gives no limit on columns. The file's width isn't the trouble: if each alarm goes off 30% of
the time, it takes 0.01 s.

**What it did.** It reported on L7 after 159 s, on four cores with AVX-512.

| Variation | Time |
|-|-:|
| `--causes`, which finds one cause | 27 s |
| `--max-size 3` | 0.6 s |
| 100 alarms, with 2,000, 100,000 and a million parts | 10 s, 24 s and 121 s |
| 60 alarms, with a million parts | 5 s |

This may be the first review's bug in another form. But here no column follows another, and the file is
small, so try a fix on both.

### For the owner to decide
I tried each of these.
1. **Should a column that only restates the result get a warning?** I added `disposition`, which is
   `scrap` or `ship`, to the year's file. All ten findings then have `disposition=scrap`. With
   `--causes` it's the only cause, with nothing unexplained, and the three real ones are gone. A note
   that's only written for failures does the same.
2. **Should the message about an unknown result still suggest plain `--missing`?** Machines are 1, 2
   and 3, with 100 parts each, of which 2, 40 and 2 fail. Results are 0 and 1, and one more row has a 2.
   With `--pass 0 --fail 1 --missing 2`, machine 2 is missing too, so there's no finding. The only hint
   is "Missing machine: 100 parts". Adding `--not-missing 2` finds it, at strength 76.3.
3. **Should a cause include a circumstance that rests on one part?** In the bug's file, cause 1 is
   `lot=L7 + alarm27=n + alarm148=n`, as each alarm happened to go off for one of L7's passes. Plain
   `lot=L7` isn't among the ordinary report's ten findings. The "with another" rows do show the one part.
4. **Should more words be missing information?** `\N`, `<NA>`, `None`, `(blank)`, `#SPILL!` and German
   Excel's `#NV` were each reported as a bad lot.
5. **How many columns does "a million parts in seconds" cover?** With no cause and 2% failing, 40
   independent columns of ten values take 2 s, 80 take 23 s, and 100 rounded measurements take 38 s.
6. **Should README.md warn about memory when both minimums are 1?** Five million parts with a serial
   number, three other columns and 20% failing are 101 MB. They take 82 MB with the default options,
   3.5 GB with both minimums at 1, and 6.7 GB with `--causes` too. Ignoring the serial number brings
   that down to 118 MB.

### What I tried
- 2,151 generated files of 65,536 to two million parts, of which 1,336 had findings, against a new
  plain search in C++. Titles, order, counts, missing values, causes and "Same parts" all matched. Three
  more files were too slow for the plain search. They had from none to 95% failing, columns with about
  48, 128, 256, 1,024 and 70,000 values, skewed and derived columns, columns that begin halfway, and
  long first rows. They mixed `--only`, `--causes` and the minimums. Each was read from a file with
  AVX-512, and from a pipe without.
- The year's top 3,000 on one, two, three and four cores, with its rows shuffled, and with its failures
  first. The reports were identical.
- The year's file with passes and failures swapped, with very low and very high minimums, with
  `--top 100000`, and with notes of several lines. The slowest took 2.3 s.
- 55 million parts in 4.9 GB, from a file and a pipe. The totals were right and the reports the same,
  and a bad last row was refused with the right line number.
- A file that keeps growing during a run. It got a report at once, or was refused for half a last row.
- CR line endings, byte-order marks, `sep=;`, Ctrl-Z, inch marks, a column's name of two lines, results of
  `-1` and `-`, options that clash, two files, a folder, a file's name that isn't UTF-8, and closed
  standard input and output.
