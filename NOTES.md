# Notes

## Rules that must always hold
1. Every identifier that was ever added looks up exactly one surviving profile, and the survivor's own identifier looks up itself.
2. The survivor is the earliest record of those that were merged, going by corrected dates, and the lowest identifier breaks a tie. It doesn't matter which was named first, or who clicked first.
3. Once two identifiers have the same survivor, they always do.
4. A merge that isn't refused joins the two groups that it names and nobody else. Merging a profile with itself changes nothing.
5. Clients that act at once get answers that they could have got by taking turns.
6. Whatever a client was told is still true after a crash or a power failure.
7. A name that was accepted comes back exactly as it was sent, on one line, also after a restart, until it's corrected.
8. However many requests are refused, each gets its reply, and their warnings never take the place of a merge's line. The last rule below has the exceptions.
9. While a mark stands, its two identifiers never have the same survivor, through any chain of merges, with clients acting at once, and after a crash.
10. A merge is refused as `kept_apart` only for a mark that stands between its two groups, and only `RELEASE` of that pair ends a mark.
11. A preview tells the truth: if nothing changes in between, the merge has that survivor and count, or that refusal.
12. A confirmed correction stands, also after a crash, until that profile is corrected again.
13. A correction alters no other profile's date or name, joins and separates nobody, and leaves every mark standing.
14. A cut-off warning's count is true: those lines were handled, and no later one ever runs.
15. A `corrected` line names survivors exactly when the survivor changed, and names the right two.
16. Data from an earlier build that was stopped cleanly opens, with every name as it was.

## Other rules
- The importer gives each profile its identifier. A shorter identifier is lower, and those of one length go by ASCII order. So `9` is below `10` and `R-9` is below `R-10`, but `zed` is also below `anna`, and `8` is below `007`.
- The earliest record is the one with the earliest date on its source record, which the importer gives and staff can correct. The time of the import doesn't matter.
- There's no sign-in. Anyone who can connect can read names, add profiles, correct or merge them, and make or release any mark. A merge can't be undone.
- A profile can't be removed or given another identifier. A lookup gives the survivor's own name and date, and nothing from the absorbed profiles, which `RECORD` gives.
- A correction replaces both the date and the name, and no request gives the old ones. Of different corrections, the last to arrive counts, even if it's an earlier one sent again. `ADD` compares with the corrected profile, so repeating the old import gets `ERR id_taken`.
- Where a mark and a merge, or two merges, can't both stand, the first wins and the other is refused. A refused merge isn't remembered, so it has to be sent again after a release.
- A preview reserves nothing, and doesn't say whether there's room to save the merge.
- Each reply to `MEMBERS` shows the group as it is then. If it grows between two pages, the later one has the new size, but not the new members below `after`.
- Repeating the import of a saved profile whose name is invisible gets `ERR bad_name`, and so does correcting its date without giving it a name.
- Commands are in capitals, and spaces or tabs separate the words. A stray CR or form feed does too, though not inside a name. Lines end in LF or CR LF. A blank line is `ERR bad_command`.
- Requests that are sent together aren't a transaction. One can fail while the later ones succeed.
- A connection that's silent for 60 s is closed. If there's no room for another, it gets `ERR unavailable` and is closed. But if one has been open for 5 s and never sent a request, that happens to it instead.
- A connection whose first line looks like HTTP, even `MERGE / HTTP/1.1`, is closed with no reply, so that a web page can't send commands. But one that stops before that line's CR or LF can't be told yet, and gets `ERR unfinished`.
- For a cut-off warning, any `ADD`, `CORRECT`, `MERGE`, `APART` or `RELEASE` line is a change that was handled, even if it was refused, malformed or had nothing to do. The warning doesn't say which client it was.
- A reply is delivered once the client's system has accepted it, whether or not the client reads it. Replies can't be delivered if none is accepted for 60 s. So a client that has sent a change and closed its sending side keeps its place until it has taken its replies, or for that long.
- When the disk or memory is nearly full, every change gets `ERR unavailable`, even a release, or a correction that would change nothing. Lookups, previews, lists of members and records go on. Memory is nearly full at 70% of its limit, which is `STET_MEMORY`, or else all that the container or the machine has.
- While the disk can't confirm a change, as when its syncs fail, every lookup, preview, list of members and record gets `ERR unavailable`. That's warned of like any other, and is all that they ever log.
- Two refusals have the same cause if their warnings would read the same. Only the warnings for `ERR unavailable` are limited, so each `ERR unconfirmed` is logged. Those that were left out aren't counted.
- A merge's log line lists up to 15 absorbed identifiers, beginning with their former survivor, and counts them all. Each of the others was the survivor, or came first, in the line of an earlier merge. A merge that had nothing to do is logged as `already merged`.
- The saved data is the record of merges, and the log needn't be a complete one. A merge never waits for its line, and the rules below say when a line is lost.
- A merge is logged once it's saved, so a crash can lose the lines of the merges that it hadn't answered yet. One that's answered `ERR unconfirmed` is logged as `unconfirmed merge`, with the two identifiers that it named. If it did take effect, sending it again logs `already merged`, so no line says whom it absorbed.
- A new mark is logged as `kept apart`, and a withdrawn one as `released`, with the two identifiers in the request's order. Neither is logged if nothing changed, and nor is `ERR kept_apart`. Their lines can be lost as a merge's can. One that's answered `ERR unconfirmed` is logged as `unconfirmed mark` or `unconfirmed release`, since sending it again logs nothing if it did take effect.
- A correction that changes something is logged as `corrected`, with the identifier, the old date and the new date, and then `survivor` and `former_survivor` if it changed who survives. Its line can be lost as a merge's can. One that's answered `ERR unconfirmed` is logged as `unconfirmed correction`, with just the identifier. If it did take effect, no line says who survives, so whoever follows the log has to look that identifier up. No name is ever logged.
- If the log can't be written, as when its device is full, its lines are lost, even those of confirmed merges. Requests are answered as usual. Once it can be written again, one line says how many were lost.
- If standard error is a pipe or a socket whose reader falls behind, up to 1 MB of lines wait, and a crash loses them. Past that, lines are dropped, even those of confirmed merges, and one line says how many. Warnings share that room, and each connection's first refusal is always logged, as is its being cut off. So 15,000 to 20,000 refused connections, or about 30,000 that are cut off, can fill it while the reader is stalled.
