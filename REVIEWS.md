# Reviews

## 2027-01-08, at 0ed064b
There's one bug, which is about speed. I found no wrong count, lost finding, missed twin or panic.

### Bug: a million parts take over a minute and a half if many columns follow the model
**Input.** A million cars of 12 models, with 100 yes/no options that are fixed for each model. Model V7
fails ten times as often as the rest. This writes the file, of 214 MB. Run `tmp/main models.csv`.

```python
import random
r = random.Random(1)
options = [",".join("ny"[r.random() < 0.3] for _ in range(100)) for _ in range(12)]
print("model,machine,shift," + ",".join(f"o{i}" for i in range(100)) + ",result")
for _ in range(1_000_000):
    v, m, s = r.randrange(12), r.randrange(8), r.randrange(3)
    result = "fail" if r.random() < (0.1 if v == 7 else 0.01) else "pass"
    print(f"V{v},M{m},S{s},{options[v]},{result}")
```

**Right answer.** A report led by `model=V7`, in seconds. SPEC.md says that it "should search a million
parts in seconds", and no limit on columns is given. The file has only 288 different kinds of part.
Its size isn't the trouble: with the same cause, and 100 options drawn afresh for each car, it takes
0.5 s.

**What it did.** It found `model=V7`, after 97 s on four cores with AVX-512, where the year's five
million parts take 0.1 s.

| Variation | Time |
|-|-:|
| `--causes`, which finds one cause | 67 s |
| `--top 1` | 61 s |
| `--max-size 3` | 3 s |
| Just the first 2,000 parts | 13 s |
| 40, 60 and 80 options | 1 s, 7 s and 31 s |

### For the owner to decide
Each of these follows the rules as they're written, and could still hurt a user. I tried them all.
1. **Should `--causes` stop at a lucky finding when a real one is next?** M1 fails 600 of 50,000 parts
   of lot L1, and 3 of 20 of L2. M2 fails 480 of 50,000, and 2 of 20. The ordinary report has
   `machine=M1` second, with no warning. `--causes` gives no cause at all: "Stopped at lot=L2, which
   could be chance." With `--min-parts 50`, M1 is cause 1, with an excess of 121.
2. **Should failures that come in runs be allowed for?** In 100 files of 5,000 parts, with lots used in
   turn and failures in random runs of ten, `--causes` named a cause in 97. There was none to find.
   Without the runs, it named none.
3. **Should rows that are included twice get a warning?** With the rows of those files that had no
   runs written twice, it named a cause in 19 of 100. A second copy of the header is refused.
4. **Should a cell that swallows rows get a warning?** A lone `"`, such as a ditto mark, opens a cell
   that runs to the next one. That's valid CSV, so these five rows give "2 parts, 0 failed", and
   nothing says that three failures are gone.

       machine,note,result
       M1,",fail
       M1,,fail
       M1,,fail
       M2,",pass
       M2,,pass

5. **Should a last row with no line ending get a warning?** If `fail,L17` is cut to `fail,L1`, then
   `--only lot=L1` counts that failure as L1's.
6. **NOTES.md's two open questions stand.** `--only machine=M1` is refused for a result of `rework` on
   M2, and says "Left out: 1 part" for a blank row, though every part of M1 has a result.

### What I tried
- About 19,000 generated files of up to 60,000 parts, of which 4,400 had findings, against a new plain
  search in Python. Titles, order, counts, twins, excess and warnings all matched. They mixed `--only`,
  `--causes`, the minimums and the words for missing information with serial numbers, blank rows, each
  separator, quotes and cells of several lines. Each was read from a file and from a pipe, one with
  AVX-512 and one without.
- 3,000 damaged or cut files of 900 KB. Each was refused exactly when a separate check said that it
  should be, with the same message from a file and from a pipe.
- `--only` inside the year's five million parts. All 42 reports that I compared matched those of
  filtered files, and the slowest of 58 runs took 8 s.
- A file that's replaced, rewritten, emptied or deleted during a run, a link, standard input that's
  partly read, a full disk, the report piped back in, the largest numbers, and control characters.
