# Notes

## Rules that must always hold
1. A query rule that matches me wins. Failing that, my page's own exact rule does, then one that it borrows, and then the longest folder that holds my page.
2. My page borrows a rule only in a map that was built with `--either-slash`. It borrows only the exact rule of its other form, and never one that sends it straight back to itself.
3. Neither the spelling of my page or my parameters, in a rule or in my address, nor the order of my parameters or of the rows, changes which rule wins. Every spelling of a page gets the same answer.
4. When a folder moves, the rest of my address is kept, and nothing in it can send me to another site.
5. A query or a fragment arrives with its punctuation as written, apart from the escapes that README.md lists and what a query rule drops.
6. Shortening a chain never changes where I end up, whatever my query.
7. A build reports a loop, and stops, just when exact and query rules, borrowed ones included, really would send some address round for ever.
8. A lookup that needs more hops than the limit is reported with its trail, and is never passed off as an answer.
9. Every rule is credited to all of the departments that supplied it.
10. A build that fails leaves the old map as it was, and no build replaces a file of mine that isn't empty or a map.
11. A damaged map is refused.
12. `compare` passes only if a rule moved at least one address in my list, and every address ends at the same place in both maps.
13. If any of my standard output couldn't be written, I'm told, and the exit code is never 0, 1 or 2.

## Other rules

### Addresses
- Paths are case-sensitive, and `/a` and `/a/` are different pages.
- A path is matched and printed in one spelling. Repeated slashes are merged, `.` and `..` are resolved, needless escapes such as `%7E` are undone, and spaces, stray `%` signs and bytes beyond ASCII are escaped. Another site's path keeps its slashes and dots.
- Spaces of any kind around a cell, a heading or an address are dropped, even no-break and zero-width ones, and so are all the marks of text direction that Unicode lists as Bidi_Control. A path that really ends in one is written with an escape, such as `%20`. An address that isn't UTF-8 loses only its ASCII spaces.
- An address with a line break, a tab or another control character in it is refused, in a rule, a list or an argument. That includes U+0080 to U+009F, U+2028 and U+2029, and a list whose lines end in CR alone. Escapes such as `%09` and `%C2%85` are accepted, and so is a lone byte such as 0x92 that isn't UTF-8.
- In a list of addresses, blank lines are skipped. A line that isn't a path, even a full URL, is reported, and the rest are still answered.

### Rows
- A row is bad if its department has no name, an address starts with `//`, or its destination URL has a user name.
- An exact or folder rule whose `from` has a query or a fragment is a bad row, so that it can't catch every `/page.php` by accident.
- Rules of all three kinds may name the same path.
- Two rows for one rule agree only if their destinations are printed alike, so `/a?x=1&y=2` and `/a?y=2&x=1` differ. They differ for `compare` too.

### Routes
- A folder rule matches whole segments, with or without a final slash. `/old/` to `/new/` sends `/old` to `/new` and `/old/` to `/new/`, and leaves `/older` alone.
- A map covers one site. A destination that's a full URL ends the route, even if it names the university's own host.
- When a folder moves to another site, the written URL keeps its escapes, but the rest of the visitor's path is spelled as on our own site, so `%27` in it becomes `'`, and `|` becomes `%7C`.
- A bare `?` counts as a destination's own query, so it replaces the visitor's.
- In a parameter, a `;` is part of the name or the value, and a `%` that starts no escape stands for itself.
- In a tie between query rules, a name or a value comes before any longer one that starts with it.
- Only a query rule drops the empty pieces of a visitor's query.
- A chain goes on through a borrowed rule, and counts as shortened. Query rules stop it only at the form of the page that they name.

### Builds and maps
- A build reports every bad row and every loop, but stops reading a file where its CSV is broken, as by a row with too few cells.
- A loop is listed once, with its rules in the order that a visitor meets them, so a rule that's met twice in one round is listed twice. It's called a loop of "exact rules" if it has no query rule, and otherwise of "rules". A borrowed rule is listed as its row wrote it.
- A file begins as a map does if its first four bytes are `RMAP`. A link, or a name such as `/dev/stdout`, is judged by the file that it leads to, and a file that can't be read isn't replaced.
- A build won't write its map over one of its own rule files, even one that's empty or begins as a map does.
- A map that can't be saved is reported with exit code 2, even under `-o /dev/stdout`. A message that can't be written to standard error changes no exit code, in any command, since there's nowhere to say so, and a build that has replaced its map mustn't then fail (rule 10).
- A map records each rule file's name as it was given on the command line.
- The spec's "binary" tree is a tree in a binary file, with a branch for each path segment.
- A map that's built with `--either-slash` is written as version 4 of the format. Any other is version 3 if it has query rules, and otherwise version 2. A program from before either feature refuses the maps that use it.
