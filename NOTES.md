# Notes

## Open questions
- **Who covers a file?** The spec ranks claims, but doesn't say whether an outranked one still
  counts. Here a file's *reviewers* are only the people behind its most specific claim that names
  anyone, and behind any claim that ties with it. If every claim counted, the shortest list would
  always be whoever claims the whole tree. So a list can hold both a driver's maintainer and the
  maintainer of the folder above, each for a file of their own.
- **Which maintainers file?** The spec names no format. This reads the Linux kernel's, which has
  sections, wildcards and exclusions. Its regular expressions (`N:` and `K:`) aren't applied.

## Rules that must always hold
1. The most specific claim on a file ranks first.
2. An exclusion takes a file away from its own section, and from no other.
3. Every file that I mark has a reviewer on the list, or is reported as unowned.
4. Nobody on the list could be removed without leaving one of my files uncovered.
5. The reason beside a name is true: that person's section claims that file by that pattern.
6. A file is called unowned only if no section that names someone claims it.
