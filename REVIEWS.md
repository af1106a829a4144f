# Reviews

## 2027-01-07, at 2b29819 (after `--either-slash`)
**No bug found.**

### What I tried
- About 3,900 random sheets against a model of my own, written outside the project, with and without `--either-slash`. They mixed all three kinds of rule, both forms of a path, queries and fragments. Every destination and every chain of credited rows agreed, and so did the full list of loops in the 1,250 sheets that had any.
- Odd sheets: CR and CRLF, a byte-order mark, stray and unclosed quotes, a file cut short, and the same sheet twice. Odd addresses: `//`, `\`, `..`, `%2F`, bytes that aren't UTF-8, and malformed URLs.
- Maps that were cut short, doubled, piped or reached through a link, and 600 lookups beside two racing builds that were killed at random times. The program from before `--either-slash` writes the same bytes for campus.csv and cms.csv.
- A million rules, chains and rings of 100,000, 100,000 separate loops, a path of 100,000 segments, and a rule with 20,000 parameters. None took more than 5 seconds.

### For the owner to decide
README.md or NOTES.md allows each of these, but each could hurt a user. The worst is first.

1. **`compare` can pass a list that has a second column, and miss a change.** Both maps have `folder,/phys/,/sci/`, and `/a` goes to `/b` in one and to `/WRONG` in the other. The list `/a,120` and `/phys/x,3` gives "2 the same" and exit 0, and so does one with spaces for commas. One line under a moved folder is enough to get past "nothing was compared". Should the summary say how many addresses had no rule in either map?
2. **Some loops build without a warning.** `folder,/a/,/b/` with `folder,/b/,/a/` builds with exit 0, as does `folder,/news/,/news/archive/`. They show only when someone looks up an address in them. `exact,/a,https://www.uni.example/a` never shows at all, even if that's the university's own host. Should a build warn of folder loops, or be told its own host?
3. **With `--either-slash`, `exact,/a,/a/` stops the build as a loop,** and so does `exact,/a/,/a`. Sheets may have many such rows. This is the open question in NOTES.md.
4. **A folder that moves to another site changes the rest of the path.** With `folder,/files/,https://cdn.example/`, `/files/c%2B%2B.pdf` goes to `https://cdn.example/c++.pdf`, which a host that reads `+` as a space won't find. `/files/web/http://a.org/x` also loses a slash.
5. **Ditto marks in a hand-typed sheet can swallow a rule.** If the notes of two rows in a row are each a lone `"`, that's valid CSV, and the second row becomes the first one's note. The build exits with 0, and the second page has no rule. Should a build warn of a note that holds what looks like a row?
6. **A query rule that's pasted from HTML never matches its visitors.** `query,/page.php?id=7&amp;l=fr,/fr` is accepted with a parameter named `amp;l`, so `/page.php?id=7&l=fr` falls to the page's exact rule.
7. **A chain of exact rules can build, and then exceed the hop limit.** Eleven in a row do, if each page also has a query rule, even one that doesn't match.
8. **Two unlikely inputs take much memory.** A chain of 3,000 pages, each with a query rule that passes its parameter on, takes 7 seconds and 800 MB to build, from just 6,000 rows. `explain` takes 970 MB on a forged map of 180 KB.
