# Reviews

## 2027-01-07, at 5413ca5
**No bug found.**

### What I tried, on the built server
- 220,000 random requests of all nine kinds against a separate model, with kills and clean stops in between. They had tied dates, the years 0000 and 9999, the longest identifiers and names, and groups of up to 15,000. Every reply agreed, each change had its kind of log line, and no name was logged.
- Six clients correcting and merging in one group, through 12 kills and 12 stops while busy. Nothing that was confirmed was lost.
- Odd lines: URLs and quotes as identifiers, HTTP, a byte order mark, 1,024 and 1,025 bytes, a last line cut off, and a blank line in the middle of an import.
- Memory filled by profiles, marks or longer names, at limits from 20 to 168 MB, and then restarts at the same limit. It always started and kept what it had confirmed, and lookups from up to 60 clients went on.
- Data files cut short, damaged, removed or unable to grow. The folder reached through a link, replaced while in use, or opened by a second server. Data from the build before `CORRECT`. It refused or warned wherever data would be lost.
- A million profiles and corrections, and one profile with 500,000 marks.

### For the owner to decide
README.md or NOTES.md already names each of these. I saw each happen, and each could hurt a user.
1. **Anyone who can connect can do lasting harm.** With no sign-in, `RELEASE G F` and `MERGE F G` joined a father and son for good. `CORRECT` replaced a name with one invisible character (U+200B), and no request or log line gives the old name back.
2. **A corrected date can change a group's survivor, and nothing says so.** After `MERGE E-2 R-7`, the slip `CORRECT E-2 1915-10-03 Ann Le` made `LOOKUP R-7` give `E-2` and that name. The reply was `OK`, and the log had only the dates. This is the open question in NOTES.md.
3. **A correction that's sent again undoes a colleague's later one.** One client sent `Ann Le`, another `Ann Lee`, and the first repeated its request, as README.md advises after `ERR unconfirmed`. The name was `Ann Le` again. An ordinary stop during a large import is enough to give that error.
4. **The log can miss confirmed merges.** With standard error on a pipe that wasn't being read, 31,260 of 50,000 merges had no line. One line gave that count, and the data was whole.
5. **A server whose memory is full refuses `RELEASE` and `CORRECT`,** so a wrong mark or name stays until the limit is raised.
6. **A mistyped `--data` starts an empty server** with only a warning, unless `DATA_THERE=1` is set. Every lookup then gets `ERR unknown_id`.

### Also noticed
- README.md's times for a million corrections (7 s, or a minute in one group) aren't the worst. Here they took 14 s in groups of one or four and 60 s in one group, but 144 s in 1,000 groups of 1,000. I don't count that as a bug, since nobody has a thousand profiles.
- The same data can take more memory after a clean restart: 115 MB in place of 99 MB, with a limit of 150 MB and 137,000 marks on one profile. So a nearly full server that took a merge before the restart refused it afterward.
