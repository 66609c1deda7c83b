# Alumni profile merge service

A TCP server that merges duplicate alumni profiles, and finds the surviving profile by any identifier that a person has ever held. The earliest record survives, and the lowest identifier breaks a tie. Staff can correct a mistyped profile, see what a merge would do, and mark two people as different so that no merge joins them.

    stet build
    tmp/main --listen 127.0.0.1:7400 --data data

There's no sign-in, so listen only where every caller is trusted. In another bash shell:

    exec 3<>/dev/tcp/127.0.0.1/7400
    printf '%s\n' 'ADD E-2 2015-10-03 Ann Lee' 'ADD R-7 1998-06-12 Ann Marie Lee' 'MERGE E-2 R-7' 'LOOKUP E-2' >&3
    head -n 4 <&3

That prints:

    OK
    OK
    OK R-7
    OK R-7 1998-06-12 Ann Marie Lee

The server logs the merge to standard error:

    info: merged survivor="R-7" absorbed="E-2" absorbed_count=1

It logs a new mark as `kept apart` and a withdrawn one as `released`, each with its two identifiers. A correction is logged as `corrected`, with the identifier and the old and new dates, but no name. If it gives the group another survivor, the line also has `survivor` and `former_survivor`. The server also warns when a request gets `ERR unavailable`, and gives the cause. Each connection logs a cause at once, and then at most once in any ten seconds.

SIGTERM or Ctrl-C stops it. After a crash, start the same build again and stop it cleanly before you upgrade. Once a name with a direction hint is saved, a build that refuses those hints can't load the data. Nor can a build without `APART`, while the data holds a pair that's kept apart.

A million profiles take about 310 MB of memory, 7 s to import and just over a second to load. A million pairs that are kept apart add about 400 MB, 4 to 7 s and another second. Merging them all then takes up to about 20 s and, while it runs, 400 MB more. The longest identifiers raise the peak to 1.5 GB. A million corrections take about 7 s, or a minute if all the profiles are in one group.

Once there's data, set `DATA_THERE=1`, or a mistyped folder starts an empty server with only a warning. Send standard error to a file, and keep room on its device. The log loses lines, even those of confirmed merges, if it's a pipe that's read slowly or a file that can't be written, as on a full device. A crash can lose some too (NOTES.md).

## The protocol
Each request is a line of up to 1,024 bytes, and gets one line in reply, in order. You can send many without waiting, as long as you read the replies meanwhile. A change is on disk before it's confirmed. `APART` and `RELEASE` undo each other, so the last one to arrive for a pair counts. So does the last `CORRECT` of a profile. So not every request is safe to [send again](#sending-a-request-again).

| Request | Reply |
|-|-|
| `ADD id yyyy-mm-dd name` | `OK`. The date is that of the source record. |
| `CORRECT id yyyy-mm-dd name` | `OK`. It replaces the date and name of the profile that was added under `id`, even if that has been absorbed. The earliest record still survives, so a new date can give the group another survivor. |
| `MERGE id id` | `OK id`, the survivor of the two groups. |
| `LOOKUP id` | `OK id yyyy-mm-dd name`, the surviving profile. |
| `APART id id` | `OK`. It marks the two as different people, which keeps their whole groups apart, however those grow. |
| `RELEASE id id` | `OK`. It withdraws the mark on exactly that pair, in either order, if there is one. |
| `PREVIEW id id` | `OK id count`: who would survive that merge, and how many identifiers would get a new survivor. Or the merge's refusal. |
| `MEMBERS id` or `MEMBERS id after` | `OK size id id …`: the whole group's size, and its 15 lowest identifiers, lowest first. With `after`, which needn't have been added, only those above it are listed. |
| `RECORD id` | `OK id yyyy-mm-dd name`, the profile as it was added or last corrected, even if it has been absorbed. |

An identifier is 1 to 64 printable ASCII characters with no spaces, and case matters. A name is the rest of the line, 1 to 512 bytes of UTF-8 with no control characters. Nor can it hold a line or paragraph separator, an embedding, override or isolate of text direction (U+202A to U+202E, and U+2066 to U+2069), or the private code points U+10FE80 to U+10FEFF. It may hold the direction hints U+200E, U+200F and U+061C anywhere. They're part of the name, so they count toward its size, and the same name without them is another name.

`ADD` and `CORRECT` refuse a name of nothing but these: Unicode's spaces (White_Space), the three direction hints, U+00AD, U+200B to U+200D, U+2060 and U+FEFF. Other invisible characters, such as U+3164, aren't caught. An invisible name that's already saved still loads, comes back unchanged and can be corrected.

| Error | Meaning |
|-|-|
| `ERR unknown_id` | An identifier was never added. |
| `ERR id_taken` | The identifier was added before, and its profile now has another date or name. |
| `ERR same_person` | The two identifiers in an `APART` have the same survivor. |
| `ERR kept_apart x y` | A mark stands between the two groups, with x in the first one named and y in the second. Of several, it's the one with the lowest x, and then the lowest y. |
| `ERR bad_arguments`, `ERR bad_id`, `ERR bad_date`, `ERR bad_name` | The request is malformed. |
| `ERR bad_command`, `ERR too_long` | The line isn't a request. The server closes the connection. |
| `ERR unfinished` | The client closed its sending side, or was silent for 60 s, in the middle of a line. That line isn't run, and the server closes the connection. |
| `ERR unavailable` | Nothing was done, as when the disk or memory is full. Try later. |
| `ERR unconfirmed` | The change may or may not have been saved. The same goes if you get no reply. Read the next section before you send it again. |

### Sending a request again
A program may blindly repeat `LOOKUP`, `RECORD`, `PREVIEW`, `MEMBERS`, `ADD`, `MERGE` and `APART`. If the first one took effect, the repeat changes nothing, except that `APART` puts back a mark that a colleague has released since. That joins nobody, and the mark can be released again. A repeated `ADD` gets `ERR id_taken` if the profile has been corrected since.

**`RELEASE` and `CORRECT` aren't safe to repeat blindly.** After `ERR unconfirmed` or no reply, staff should look first:
- A repeated `RELEASE` withdraws a colleague's newer mark, and a merge can then join two people for good. Send `PREVIEW` of the pair first. If that's `OK`, there's nothing to release. If it's `ERR kept_apart`, the mark may be a new one, which the reply doesn't show. Look for a later `kept apart` or `unconfirmed mark` of the pair in the log, and check with colleagues, since the log can lose lines.
- A repeated `CORRECT` undoes a colleague's later one. Send `RECORD` of that identifier first, and repeat the correction only if the record is still the one that you meant to replace.

`CORRECT` always replaces both the date and the name. So **correcting a name from an old copy of the record puts back the old date,** which can change the survivor too. Start each correction from a fresh `RECORD`, and not from `LOOKUP`, which gives the survivor's date and name.

### When an import is cut off
End every line, including a file's last, and read every reply before you close. Otherwise the import may stop short, and the server logs this, once at most for a connection:

    warn: connection cut off lines=290

The first 290 lines were handled: run, refused or found malformed. No later one ever runs, so go on from line 291. A line that ends the connection isn't counted.

The warning is logged for every `ERR unfinished`. It's also logged if a change was handled on the connection, and it's then reset, its replies can't be delivered, or it's closed for `ERR bad_command` or `ERR too_long`. That's so even if nothing was lost. An ordinary close or a server's stop isn't warned of.

## What's proved
All the proofs assume that memory doesn't run out, and that Stet's libraries do what they claim. Each covers one part of the server. That the parts are joined up correctly, from a request's line to its reply, the log and the disk, is only tested.

**The profiles in memory** (src/profile.stet, src/union_find.stet, src/mark.stet, src/bundle.stet, src/marks.stet, src/leaders.stet and src/directory.stet)
- Every identifier that was added looks up one surviving profile, and the survivor's own identifier looks up itself.
- Of two profiles with different identifiers, the earlier survives, or the one with the lower identifier if they tie, in either argument order. A group's survivor would win against each of its members, also after any correction.
- Two identifiers with a mark on them never have the same survivor.
- A group's size is the number of identifiers with its survivor.

**Each change:** `ADD`, `CORRECT`, `MERGE`, `APART` and `RELEASE` (`execute` in src/engine.stet)
- No change panics, or separates two identifiers that have the same survivor. A profile is altered only by a correction of that very profile.
- An addition succeeds unless its identifier has another record (`id_taken`). A new profile is a group of its own, and affects nobody else.
- A correction succeeds unless its identifier is unknown (`unknown_id`), and the profile then has the new date and name. It joins and separates nobody, leaves every mark standing, and changes no other group's survivor. If it keeps the date, the same profile survives as before.
- A merge succeeds unless an identifier is unknown (`unknown_id`), or a mark stands between the two groups (`kept_apart`, with the lowest such mark). It gives both groups the chosen survivor, names that one, and affects nobody else.
- Only `APART` of a pair marks it, and only `RELEASE` of that pair ends the mark. Both succeed unless an identifier is unknown (`unknown_id`), or `APART` names one person (`same_person`). Neither changes a profile or a survivor.
- A request that gets one of those four errors changes nothing. Nor does a repeated addition, a correction to what the profile already has, or a merge of a profile with itself or within one group.
- The facts that a change hands over for the log are true: whether a mark, a release or a correction changed anything, a correction's old date, whether it changed its group's survivor and if so from whom to whom, and how many identifiers a merge gave a new survivor. A merge also lists those, or 15 if there are more, each once and beginning with their former survivor.

That a change which gets `ERR unavailable` leaves no trace is only tested.

**Each query:** `LOOKUP`, `RECORD`, `PREVIEW` and `MEMBERS` (`look_up` in src/engine.stet)
- `LOOKUP` finds the survivor, and `RECORD` finds the identifier's own profile. Both give `unknown_id` only if it was never added.
- A preview has the survivor and count, or the refusal, that a merge of the same data would have.

The reply to `MEMBERS` is only tested, apart from how a group's size is counted. That no query panics is only tested too.

**What's logged** (`log_outcome` in src/request_log.stet)
- A merge that succeeded or is unconfirmed always has a line passed to the log, however many warnings came before it.
- So does a correction that changed something or is unconfirmed, and a mark that's confirmed as made or withdrawn.
- Nothing is logged for a mark, a release or a correction that's confirmed and changed nothing, for one of the four errors above, or for a query that's answered.

A connection is warned of as cut off once at most, and passes no request to the engine after that (`handle_connection`). When it's warned of, and the count, are only tested.

What a line says, that it holds no name, and that an unconfirmed mark or release gets one, are only tested. NOTES.md says when a line can still be lost.

**Snapshots,** the copies of all the data that a restart begins from (src/proofs/snapshots.stet)
- Restoring a snapshot's rows in order gives every identifier the record and the survivor that it had, and brings back every mark. It adds no other identifier or mark, and doesn't panic.

Turning the rows into bytes, and getting those to the disk and back, is only tested.

**Reading a request and writing its reply** (src/protocol.stet)
- No line makes the parser panic. A request that's accepted has the command, identifiers, date and name that its words spell.
- A request with the right words is accepted if its identifiers, date and name are valid. An identifier is valid exactly as described above. Which names are valid is only tested.
- The reply to an accepted request is one line. It begins with `OK` exactly when the request succeeded, and then has the survivor, the profile or the preview that was found.
- `ERR kept_apart` names the mark that was found. An accepted request gets `ERR unavailable` only if Stet's library reported that nothing was done.

That every other error is sent under its right name, including `ERR unconfirmed`, is only tested. So is cutting the input into lines and words.

## What's only tested
- Which characters are allowed: each byte in an identifier, each Unicode character in a name (alone, between letters and between direction hints), mixtures of invisible ones, and several kinds of invalid UTF-8.
- That a name comes back as it was sent after a power failure or a clean restart, and that an earlier build's data with invisible names loads.
- That replies come in order, and that they and the log agree with a plain model across restarts. The log of four concurrent clients is enough to rebuild their groups, and a reader who follows merges and corrections there has the survivors that lookups give.
- That concurrent clients get answers that some sequential order explains, compared with the same model.
- That a repeated addition, merge or mark undoes nothing but a release, whatever came in between.
- That a page of members agrees with a sort of the whole group.
- That what clients were told, of merges, marks and corrections, survives crashes, power failures, disk faults and snapshots. Through crashes and disk faults, a confirmed merge is logged once, and a logged merge is kept.
- That each connection logs each cause of `ERR unavailable` at once, and then at most once in ten seconds.
- That a connection is closed after 60 s of silence, or if it begins as HTTP.
- Which endings get `ERR unfinished` or a cut-off warning, and that exactly the lines that it counts were handled. On the built server, test/imports.stet tries closes and resets in imports of up to 100,000 lines. slow/stalls.stet tries clients that stall, and is run by hand, since it takes over a minute.
- The built server with 200,000 profiles and eight clients (test/merges.stet), with a million profiles and a million marks (test/marks.stet), with 50,000 corrections of a huge group's survivor (test/corrections.stet), with no room for another connection (test/connections.stet), with 36 busy or slow clients while its 40 MB of memory fills up (test/memory.stet), and with an import of 500,000 profiles that don't fit (test/warnings.stet).

## What's checked at run time
A snapshot that repeats an identifier with other details, names an unknown one, or both merges and marks a pair, stops the server as it loads. The server is proved not to produce such rows itself.
