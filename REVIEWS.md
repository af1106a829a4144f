# Reviews

## 2027-01-07, at 2b29819 (after `--either-slash`)
**No bug found.**

### What I tried
- About 3,900 random sheets against a model of my own, written outside the project, with and without `--either-slash`. They mixed all three kinds of rule, both forms of a path, queries and fragments. Every destination and every chain of credited rows agreed, and so did the full list of loops in the 1,250 sheets that had any.
- Odd sheets: CR and CRLF, a byte-order mark, stray and unclosed quotes, a file cut short, and the same sheet twice. Odd addresses: `//`, `\`, `..`, `%2F`, bytes that aren't UTF-8, and malformed URLs.
- Maps that were cut short, doubled, piped or reached through a link, and 600 lookups beside two racing builds that were killed at random times. The program from before `--either-slash` writes the same bytes for campus.csv and cms.csv.
- A million rules, chains and rings of 100,000, 100,000 separate loops, a path of 100,000 segments, and a rule with 20,000 parameters. None took more than 5 seconds.

### For the owner to decide
README.md or NOTES.md allows each of these, but each could hurt a user. The worst is first.

1. **`compare` can pass a list that has a second column, and miss a change.** Both maps have `folder,/phys/,/sci/`, and `/a` goes to `/b` in one and to `/WRONG` in the other. The list `/a,120` and `/phys/x,3` gives "2 the same" and exit 0, and so does one with spaces for commas. One line under a moved folder is enough to get past "nothing was compared". Should the summary say how many addresses had no rule in either map?
2. **Some loops build without a warning.** `folder,/a/,/b/` with `folder,/b/,/a/` builds with exit 0, as does `folder,/news/,/news/archive/`. They show only when someone looks up an address in them. `exact,/a,https://www.uni.example/a` never shows at all, even if that's the university's own host. Should a build warn of folder loops, or be told its own host?
3. **With `--either-slash`, `exact,/a,/a/` stops the build as a loop,** and so does `exact,/a/,/a`. Sheets may have many such rows. This is the open question in NOTES.md.
4. **A folder that moves to another site changes the rest of the path.** With `folder,/files/,https://cdn.example/`, `/files/c%2B%2B.pdf` goes to `https://cdn.example/c++.pdf`, which a host that reads `+` as a space won't find. `/files/web/http://a.org/x` also loses a slash.
5. **Ditto marks in a hand-typed sheet can swallow a rule.** If the notes of two rows in a row are each a lone `"`, that's valid CSV, and the second row becomes the first one's note. The build exits with 0, and the second page has no rule. Should a build warn of a note that holds what looks like a row?
6. **A query rule that's pasted from HTML never matches its visitors.** `query,/page.php?id=7&amp;l=fr,/fr` is accepted with a parameter named `amp;l`, so `/page.php?id=7&l=fr` falls to the page's exact rule.
7. **A chain of exact rules can build, and then exceed the hop limit.** Eleven in a row do, if each page also has a query rule, even one that doesn't match.
8. **Two unlikely inputs take much memory.** A chain of 3,000 pages, each with a query rule that passes its parameter on, takes 7 seconds and 800 MB to build, from just 6,000 rows. `explain` takes 970 MB on a forged map of 180 KB.

## 2027-01-07, at 756d746 (a second look at the same code)
**Four bugs found.** The first loses output without a warning. The others need unusual addresses.

Below, old.map is built from examples/campus.csv, and new.map from that and examples/labs.csv.

### Bugs, worst first
1. **On a full disk, a report is cut short without a warning, if the run also has something to report.**
   - Input: `redirects compare old.map new.map examples/addresses.txt > /dev/full`, or `redirects lookup old.map /fees.html /news/1 > /dev/full`. `explain` does the same.
   - Right: exit 101, and a message. README.md says "If answers can't be printed, as on a full disk, it's 101", and that's what happens when the run would otherwise exit with 0.
   - Seen: exit 1 and nothing on standard error, just as when the whole report is written. With the output in a regular file that could grow to only 1 KB, `lookup` left 26 of 100,001 answers, because one address was over the hop limit, and `compare` left 17 of 100 changes. One bad line in a list also hides the loss: the exit code is 2, and only that line is mentioned.
2. **Some punctuation is changed in a query, a fragment or another site's URL.**
   - Input: `exact,/help,https://portal.example/#/help#fees,IT`, and a lookup of `/help`.
   - Right: `https://portal.example/#/help#fees`. README.md says "Queries, fragments and other sites' URLs keep their punctuation as it was written", and NOTES.md lists only spaces, stray `%` signs and bytes beyond ASCII as escaped.
   - Seen: `https://portal.example/#/help%23fees`. That's another fragment, so an app that routes by its fragment is asked for another page. `compare` calls the two destinations the same, and a visitor's own `#/help#fees` is changed too. `|`, `{`, `}` and `^` in a query are also escaped, which few servers will mind.
3. **One mark of text direction, U+061C ARABIC LETTER MARK, isn't dropped.**
   - Input: `exact,/fees<U+061C>,/new,IT`, and a lookup of `/fees`.
   - Right: `/fees -> /new`, as with U+200F. NOTES.md says that marks of text direction around a cell are dropped.
   - Seen: the build exits with 0, and then `/fees has no rule`. After a `to`, the mark sends visitors to `/new%D8%9C`.
4. **Line breaks and control characters beyond ASCII aren't refused.**
   - Input: `printf '/phys/x\302\205/phys/labs/x\n' | redirects compare old.map new.map -`. That's U+0085 NEXT LINE, which is both. U+2028 LINE SEPARATOR does the same.
   - Right: exit 2, as with a CR there. NOTES.md says that an address with a line break or a control character in it is refused.
   - Seen: "1 the same" and exit 0, though `/phys/labs/x` has changed. A rule for `/dean<U+0092>s`, which is what `’` becomes when Windows-1252 is read as Latin-1, also builds with exit 0.

### What I tried
The review above ran the rules against a model, so I read the code and tried what's around them.
- Command lines, odd values of `--max-hops`, and file names with line breaks or bytes that aren't UTF-8.
- Output that's full, closed or limited in size, a save that fails part of the way, a map's mode and hard links, a map that's replaced during a lookup, and the commands piped into each other.
- Every space, control and format character from U+0080 to U+FFFF at the end of a cell, lists in other encodings, and odd hosts, ports and fragments.
- Other large shapes: 5,000 sheets, 16,384 columns, and 200,000 each of query pages, query loops, conflicts, bad rows and copies of one rule. Also 12,870 tied query rules, and a comparison of a million addresses. None took more than 3 seconds.

### For the owner to decide
Nothing rules these out, but each could hurt a user. The worst is first.

1. **A sheet with only its header replaces the live map with one that has no rules,** with exit 0. A failed or filtered export could look like that. Should a build of no rules stop, as a comparison of nothing does?
2. **An unquoted comma can shift a row's cells unnoticed.** Under a header with `note`, the hand-typed row `exact,/a,/people/smith,john,Law` sends `/a` to `/people/smith`, and credits the department "john".
3. **Some old spellings of a page miss its rule.** A rule for `/f.jsp` doesn't catch `/f.jsp;jsessionid=1`, and one for `/café` catches neither `/caf%E9` nor `/cafe%CC%81`. A line of a list that isn't UTF-8 also keeps a no-break space at its end.
4. **Slips in pasting a URL are accepted,** such as `https://https://x.example/a`, whose host is `https`, and `https://x.example,`.
5. **A folder can't move to one page, and a rule that tries builds anyway.** `folder,/old/,/closed.html` sends `/old/x` to `/closed.html/x`.
