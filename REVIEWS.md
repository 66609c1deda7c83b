# Reviews

## 2027-01-07, at 5413ca5
**No bug found.**

### What I tried, on the built server
- 220,000 random requests of all nine kinds against a separate model, with kills and clean stops in between. They had tied dates, the years 0000 and 9999, the longest identifiers and names, and groups of up to 15,000. Every reply agreed, each change had its kind of log line, and no name was logged.
- Six clients correcting and merging in one group, through 12 kills and 12 stops while busy. Nothing that was confirmed was lost.
- Odd lines: URLs and quotes as identifiers, HTTP, a byte order mark, 1,024 and 1,025 bytes, a last line cut off, and a blank line in the middle of an import.
- Memory filled by profiles, marks or longer names, at limits from 20 to 168 MB, and then restarts at the same limit. It always started and kept what it had confirmed, and lookups from up to 60 clients went on.
- Data files cut short, damaged, removed or unable to grow. The folder reached through a link, replaced while in use, or opened by a second server. Data from the build before `CORRECT`. It refused or warned wherever data would be lost.
- A million profiles and corrections, and one profile with 500,000 marks.

### For the owner to decide
README.md or NOTES.md already names each of these. I saw each happen, and each could hurt a user.
1. **Anyone who can connect can do lasting harm.** With no sign-in, `RELEASE G F` and `MERGE F G` joined a father and son for good. `CORRECT` replaced a name with one invisible character (U+200B), and no request or log line gives the old name back.
2. **A corrected date can change a group's survivor, and nothing says so.** After `MERGE E-2 R-7`, the slip `CORRECT E-2 1915-10-03 Ann Le` made `LOOKUP R-7` give `E-2` and that name. The reply was `OK`, and the log had only the dates. This is the open question in NOTES.md.
3. **A correction that's sent again undoes a colleague's later one.** One client sent `Ann Le`, another `Ann Lee`, and the first repeated its request, as README.md advises after `ERR unconfirmed`. The name was `Ann Le` again. An ordinary stop during a large import is enough to give that error.
4. **The log can miss confirmed merges.** With standard error on a pipe that wasn't being read, 31,260 of 50,000 merges had no line. One line gave that count, and the data was whole.
5. **A server whose memory is full refuses `RELEASE` and `CORRECT`,** so a wrong mark or name stays until the limit is raised.
6. **A mistyped `--data` starts an empty server** with only a warning, unless `DATA_THERE=1` is set. Every lookup then gets `ERR unknown_id`.

### Also noticed
- README.md's times for a million corrections (7 s, or a minute in one group) aren't the worst. Here they took 14 s in groups of one or four and 60 s in one group, but 144 s in 1,000 groups of 1,000. I don't count that as a bug, since nobody has a thousand profiles.
- The same data can take more memory after a clean restart: 115 MB in place of 99 MB, with a limit of 150 MB and 137,000 marks on one profile. So a nearly full server that took a merge before the restart refused it afterward.

## 2027-01-07, a second review, at bcd2ae4
**No bug found.** The code is the same as above, so I looked where that review didn't.

### What I tried, on the built server
- A disk that fills and frees again and again, by a changing limit on file size. 125,000 random requests and 53 kills or stops agreed with a separate model, and no refused change appeared later. With memory nearly full as well, lookups went on.
- Memory filled by merged groups, by marks in several patterns and by corrections, at limits from 32 to 800 MB. After a clean restart, 24 clients got every lookup. Merging a profile with up to 270,000 marks on a nearly full server also worked.
- 32 clients racing `APART` against `MERGE`, through kills and stops. Every confirmed mark stood, and every confirmed merge was kept and logged.
- 2,000 connections that closed or reset without reading their replies. The log still rebuilt every group. With 12 clients on one pair of profiles, the logged corrections, marks and releases were in a consistent order.
- Data from the first build and from the one before `APART`, moved up and back down. It was kept, or refused as README.md says. 30 copies of the folder, taken during an import, all opened.
- Starting with standard input, output or error closed, on a port in use, or with an odd `--data`. SIGHUP, a server frozen for 70 s, first lines that resemble HTTP, and a flood of bad lines beside an ordinary client.

### For the owner to decide
These add to the six above. README.md or NOTES.md names each gap, except the last. I saw each happen, and each could hurt a user.
1. **A `RELEASE` that's sent again withdraws a colleague's newer mark.** One client sent `RELEASE F G`, another `APART F G`, and the first repeated its request, as README.md advises when there's no reply. `MERGE G F` then joined a father and son for good.
2. **A merge still runs when the mark that was sent with it fails.** `APART A b` (a slip for `B`) and `MERGE B A` were sent together. They got `ERR unknown_id` and `OK A`.
3. **A merge can join more people than its preview showed.** `PREVIEW P Q` gave `OK P 1`, and a colleague then sent `MERGE Q R`. `MERGE P Q` gave `OK R`, so P became someone whom the first client had never seen. A client can't ask to merge only if the preview still holds.
4. **Correcting a name can undo a colleague's correction of the date.** One client changed 1898 to 1998. Another, still holding the old record, mended the name, and the year was 1898 again. Both got `OK`.
5. **An import can be cut short with no warning in the log.** A client sent 100,000 additions and closed without reading, as `cat import > /dev/tcp/…` would, and 296 were saved. A last line with no line ending is also dropped, and gets no error.
6. **A log file that can't be written loses the lines of confirmed merges.** With standard error on `/dev/full`, `MERGE a b` got `OK a`. README.md advises a file, and NOTES.md names only a crash and a slow pipe or socket as ways to lose a line. I don't count it as a bug, since it's the library's way of logging.

### Also noticed
- Each malformed line costs an import another wait for the disk. 100,000 additions took 0.8 s when all were valid, 3 s when a tenth had a bad date, and 10 s when half did. A slower disk would widen that gap.
