# Notes

## Rules that must always hold
1. Every identifier that was ever added looks up exactly one surviving profile, and the survivor's own identifier looks up itself.
2. The survivor is the earliest record of those that were merged, going by corrected dates, and the lowest identifier breaks a tie. It doesn't matter which was named first, or who clicked first.
3. Once two identifiers have the same survivor, they always do.
4. A merge that isn't refused joins the two groups that it names and nobody else. Merging a profile with itself changes nothing.
5. Clients that act at once get answers that they could have got by taking turns.
6. Whatever a client was told is still true after a crash or a power failure. So a confirmed correction stands until that profile is corrected again.
7. A name that was accepted comes back exactly as it was sent, on one line, until it's corrected. That holds after a restart or an upgrade too.
8. However many requests are refused, each gets its reply, and their warnings never take the place of a merge's line. The exception is a log that's a pipe or a socket whose reader has stalled. Warnings share its 1 MB of waiting lines, and each connection's first refusal is always logged, as is its being cut off. So 15,000 to 20,000 refused connections, or about 30,000 that are cut off, can fill it, and merges' lines are then dropped.
9. A mark stands until `RELEASE` of that very pair. Meanwhile its two identifiers never have the same survivor, through any chain of merges, with clients acting at once, and after a crash. A merge is refused as `kept_apart` only for a mark that stands between its two groups.
10. A preview tells the truth: if nothing changes in between, the merge has that survivor and count, or that refusal.
11. A correction alters no other profile's date or name, joins and separates nobody, and leaves every mark standing.
12. A cut-off warning's count is true: those lines were handled, and no later one ever runs.
13. A `corrected` line names survivors exactly when the survivor changed, and names the right two.
14. Data from an earlier build that was stopped cleanly opens.

## Other rules
These are the ones that neither SPEC.md nor README.md gives.

- A profile can't be removed or given another identifier, and no request gives the date or name that it had before a correction.
- Repeating the import of a saved profile whose name is invisible gets `ERR bad_name`, and so does correcting its date without giving it a name.
- Where a mark and a merge, or two merges, can't both stand, the first wins and the other is refused. A refused merge isn't remembered, so it has to be sent again after a release.
- A preview reserves nothing, and doesn't say whether there's room to save the merge.
- Each reply to `MEMBERS` shows the group as it is then. If it grows between two pages, the later one has the new size, but not the new members below `after`.
- Commands are in capitals, and spaces or tabs separate the words. A stray CR or form feed does too, though not inside a name. Lines end in LF or CR LF. A blank line is `ERR bad_command`.
- A malformed request is refused for its first fault, from left to right, and before any identifier is looked up. A wrong number of words comes first of all.
- Requests that are sent together aren't a transaction. One can fail while the later ones succeed.
- A connection is closed once it's silent for 60 s, or accepts none of its waiting replies for that long. A reply is delivered once the client's system has accepted it, whether or not the client reads it. A client that has sent a change and closed its sending side keeps its place until its replies are delivered, or those 60 s are up.
- A connection whose first line looks like HTTP, even `MERGE / HTTP/1.1`, is closed with no reply, so that a web page can't send commands. But one that stops before that line's CR or LF can't be told yet, and gets `ERR unfinished`.
- For a cut-off warning, a change counts as handled even if it was refused, malformed or had nothing to do. The warning doesn't say which client it was.
- Two refusals have the same cause if their warnings would read the same. Those that the ten-second limit leaves out aren't counted. It never leaves out the warning for an `ERR unconfirmed`.
- If no line is lost, whoever follows the log can work out every group, since an absorbed identifier that a merge's line doesn't list was the survivor, or came first, in an earlier merge's line. But if an unconfirmed change did take effect, no line says what it did. Sending it again logs `already merged` or nothing, so they have to look its identifiers up.
