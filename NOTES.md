# Notes

## Open questions
- Does "any output" that's lost mean more than the report on standard output? It's taken not to. A map that can't be saved is still reported with exit code 2, even under `-o /dev/stdout`. A message that can't be written to standard error changes no exit code, since there's nowhere to say so, and a build that has replaced its map mustn't then fail (rule 7).

## Rules that must always hold
1. A query rule that matches me beats every other kind. An exact rule, my page's own or a borrowed one, beats any folder rule, and otherwise the longest folder that holds my page wins.
2. When a folder moves, the rest of my address is kept, and nothing in it can send me to another site.
3. Shortening a chain never changes where I end up, whatever my query.
4. A build reports a loop, and stops, just when exact and query rules, borrowed ones included, really would send some address round for ever.
5. A lookup that needs more hops than the limit is reported with its trail, and is never passed off as an answer.
6. Every rule is credited to the departments that supplied it.
7. A build that fails leaves the old map as it was, and a damaged map is refused.
8. A build never replaces a file of mine that isn't empty or a map.
9. A page gets the same answer, whichever of its spellings the rule or the visitor uses.
10. `compare` passes only if a rule moved at least one address in my list, and every address ends at the same place in both maps.
11. Neither the order or spelling of my parameters, nor the order of the rows, changes which rule wins.
12. My page's own exact rule always beats a borrowed one.
13. Only a map that was built with `--either-slash` borrows a rule, and then only the exact rule of my page's other form.
14. If any of my standard output couldn't be written, I'm told, and the exit code is never 0, 1 or 2.
15. No page is sent straight back to itself by a borrowed rule.
16. A query or a fragment arrives with its punctuation as written, apart from the escapes that README.md lists and what a query rule drops.

## Other rules
- A shortened chain is one hop, however long it is. It stops at each page that has any query rule, so exact rules that pass many such pages can exceed the hop limit.
- A chain goes on through a borrowed rule, and counts as shortened. Query rules stop it only at the form of the page that they name.
- The hop limit is 10 unless a command gives another. A route of exactly that many hops is within it.
- The spec's "binary" tree is a tree in a binary file, with a branch for each path segment.
- A map covers one site. A destination that's a full URL ends the route, even if it names the university's own host.
- Only a query rule can match a query, as in `/page.php?id=7`. An exact or folder rule that tries stops the build, so that it can't catch every `/page.php` by accident.
- A tie between query rules is settled on the bytes that their escapes stand for, and a name or a value comes before any longer one that starts with it.
- Only `&` separates parameters, so a `;` is part of a name or a value. A `%` that starts no escape stands for itself.
- A query rule also drops the empty pieces of a visitor's query. Other rules leave them.
- Two rules agree only if their destinations are printed alike, so `/a?x=1&y=2` and `/a?y=2&x=1` differ. They differ for `compare` too.
- If two departments claim one address and disagree, the build stops. If they agree, both are recorded.
- Maps come only from our own builds. One that's forged along with its checksum can give any answer, or take a lot of memory.
- Paths are case-sensitive, and `/a` and `/a/` are different pages. A query rule never matches the other form, and an exact rule does so only with `--either-slash`.
- A folder rule matches whole segments, with or without a final slash. `/old/` to `/new/` sends `/old` to `/new` and `/old/` to `/new/`, and leaves `/older` alone.
- An address is matched and printed in one spelling. Repeated slashes are merged, `.` and `..` are resolved, needless escapes such as `%7E` are undone, and spaces, stray `%` signs and bytes beyond ASCII are escaped. Another site's path keeps its slashes and dots.
- When a folder moves to another site, the written URL keeps its escapes, but the rest of the visitor's path is spelled as on our own site, so `%27` in it becomes `'`, and `|` becomes `%7C`.
- A visitor's query and fragment go with them, less what a query rule matched, unless the rule's destination has its own. A bare `?` counts as its own query.
- A rule's address can't start with `//`, and a destination URL can't have a user name.
- A department has to have a name.
- Spaces of any kind around a cell, a heading or an address are dropped, even no-break and zero-width ones, and so are all the marks of text direction that Unicode lists as Bidi_Control. A path that really ends in one is written with an escape, such as `%20`. An address that isn't UTF-8 loses only its ASCII spaces.
- Rules of all three kinds may name the same path.
- A loop that includes a folder rule doesn't stop the build. It shows as a lookup over the hop limit.
- A loop is listed once, with its rules in the order that a visitor meets them, so a rule that's met twice in one round is listed twice. It's called a loop of "exact rules" if it has no query rule, and otherwise of "rules". A borrowed rule is listed as its row wrote it.
- A build reports every bad row and every loop, but stops reading a file where its CSV is broken, as by a row with too few cells.
- A file begins as a map does if its first four bytes are `RMAP`. A link, or a name such as `/dev/stdout`, is judged by the file that it leads to, and a file that can't be read isn't replaced.
- A build won't write its map over one of its own rule files, even one that's empty or begins as a map does.
- In a list of addresses, blank lines are skipped. A line that isn't a path, even a full URL, is reported, and the rest are still answered.
- An address with a line break, a tab or another control character in it is refused, in a rule, a list or an argument. That includes U+0080 to U+009F, U+2028 and U+2029, and a list whose lines end in CR alone. Escapes such as `%09` and `%C2%85` are accepted, and so is a lone byte such as 0x92 that isn't UTF-8.
- A map records each rule file's name as it was given on the command line.
- A map that's built with `--either-slash` is written as version 4 of the format. Any other is version 3 if it has query rules, and otherwise version 2. A program from before either feature refuses the maps that use it.
- A map can't pass 4 GiB, since its offsets have 32 bits.
