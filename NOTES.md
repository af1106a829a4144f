# Notes

## Open questions
SPEC.md is a brief, so these were decided without the owner.

- **Does a shortened chain count as one hop?** Taken as yes, since a visitor is redirected once. So a chain of exact rules never exceeds the hop limit by itself, however long it is.
- **What is the hop limit?** Taken as 10, which a lookup can change. A route of exactly that many hops is within it.
- **Is a "binary tree" one with two branches?** Taken as a tree in a binary file, with a branch for each path segment.
- **Does one map cover several hosts?** Taken as no. Rules move paths of one site. A destination that's a full URL ends the route, even if it names the university's own host.
- **Can a rule match a query, as in `/page.php?id=7`?** Taken as no, since the tree holds path segments. Such a rule stops the build, so that it can't catch every `/page.php` by accident.
- **What if two departments claim one address?** If they disagree the build stops, and if they agree both are recorded.

## Rules that must always hold
1. A rule for my exact page beats any folder rule, and otherwise the longest folder that holds my page wins.
2. When a folder moves, the rest of my address is kept, and nothing in it can send me to another site.
3. Shortening a chain never changes where I end up.
4. Exact rules that loop stop the build, and a loop that's reported is a real one.
5. A lookup that needs more hops than the limit is reported with its trail, and is never passed off as an answer.
6. Every rule is credited to the departments that supplied it.
7. A build that fails leaves the old map as it was, and a damaged map is refused.
