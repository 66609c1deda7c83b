# Alumni profile merge service

An alumni office imports graduates from many sources, so one person often has several profiles. This TCP server lets staff merge those duplicates. Mailing tools and event check-in can then find a person by any identifier that they've ever held. Staff can also see what a merge would do, correct a mistyped profile, and keep two people apart.

- A **profile** is one imported record. It has an identifier, which the importer chooses, the date on the source record, and a name.
- A **group** is the profiles that have been merged as one person. A new profile is a group of its own. A merge joins two groups, and can't be undone.
- The **survivor** is the profile that stands for its group, and that a lookup gives. It's the one with the earliest date, whenever it was imported, and the lowest identifier breaks a tie. The group's other profiles are *absorbed*.
- A **mark** says that two identifiers belong to different people, such as a father and his son. While it stands, no merge can join their groups.

A shorter identifier is always **lower**, and those of one length go by ASCII order. So `9` is below `10` and `R-9` is below `R-10`, but `zed` is also below `anna`, and `8` is below `007`.

## Trying it
Build the server and start it. It keeps its data in the folder `data`, and the first time, it warns that there's none yet.

```sh
stet build
tmp/main --listen 127.0.0.1:7400 --data data
```

In another bash shell, import two records of one person, preview their merge, merge them, and look her up:

```sh
exec 3<>/dev/tcp/127.0.0.1/7400
cat >&3 <<'END'
ADD E-2 2015-10-03 Ann Lee
ADD R-7 1998-06-12 Ann Marie Lee
PREVIEW E-2 R-7
MERGE E-2 R-7
LOOKUP E-2
END
head -n 5 <&3
exec 3>&-
```

That prints a reply to each request:

```
OK
OK
OK R-7 1
OK R-7
OK R-7 1998-06-12 Ann Marie Lee
```

The preview says that R-7 would survive, and that one identifier would get a new survivor. After the merge, E-2 finds R-7. The server logs the merge to standard error:

```
info: merged survivor="R-7" absorbed="E-2" absorbed_count=1
```

Ctrl-C or SIGTERM stops the server.

## The protocol
Each request is a line of up to 1,024 bytes, and gets one line in reply, in order. You can send many without waiting, as long as you read the replies meanwhile. A change is on disk before it's confirmed.

| Request | Reply |
|-|-|
| `ADD id yyyy-mm-dd name` | `OK`. The date is that of the source record. |
| `CORRECT id yyyy-mm-dd name` | `OK`. It replaces the date and name of the profile that was added under `id`, even if that has been absorbed. The earliest record still survives, so a new date can give the group another survivor. |
| `MERGE id id` | `OK id`, the survivor of the two groups. |
| `LOOKUP id` | `OK id yyyy-mm-dd name`, the surviving profile. |
| `APART id id` | `OK`. It marks the two as different people, which keeps their whole groups apart, however those grow. |
| `RELEASE id id` | `OK`. It withdraws the mark on exactly that pair, in either order, if there is one. |
| `PREVIEW id id` | `OK id count`: who would survive that merge, and how many identifiers would get a new survivor. Or the merge's refusal. |
| `MEMBERS id` or `MEMBERS id after` | `OK size id id …`: the whole group's size, and its 15 lowest identifiers, lowest first. With `after`, which needn't have been added, only those above it are listed. |
| `RECORD id` | `OK id yyyy-mm-dd name`, the profile as it was added or last corrected, even if it has been absorbed. |

`ADD`, `CORRECT`, `MERGE`, `APART` and `RELEASE` are *changes*, and the other four are *queries*. `APART` and `RELEASE` undo each other, so the last one to arrive for a pair counts. So does the last `CORRECT` of a profile.

### Identifiers and names
An identifier is 1 to 64 printable ASCII characters with no spaces, and case matters.

A name is the rest of the line, 1 to 512 bytes of UTF-8 with no control characters. Nor can it hold a line or paragraph separator, an embedding, override or isolate of text direction (U+202A to U+202E, and U+2066 to U+2069), or the private code points U+10FE80 to U+10FEFF. It may hold the *direction hints* U+200E, U+200F and U+061C anywhere, which Unicode calls directional marks. They're part of the name, so they count toward its size, and the same name without them is another name.

`ADD` and `CORRECT` refuse a name of nothing but these: Unicode's spaces (White_Space), the three direction hints, U+00AD, U+200B to U+200D, U+2060 and U+FEFF. Other invisible characters, such as U+3164, aren't caught. An invisible name that's already saved still loads, comes back unchanged and can be corrected.

### Errors
| Error | Meaning |
|-|-|
| `ERR unknown_id` | An identifier was never added. |
| `ERR id_taken` | The identifier was added before, and its profile now has another date or name. |
| `ERR same_person` | The two identifiers in an `APART` have the same survivor. |
| `ERR kept_apart x y` | A mark stands between the two groups, with x in the first one named and y in the second. Of several, it's the one with the lowest x, and then the lowest y. |
| `ERR bad_arguments`, `ERR bad_id`, `ERR bad_date`, `ERR bad_name` | The request is malformed. |
| `ERR bad_command`, `ERR too_long` | The line isn't a request. The server closes the connection. |
| `ERR unfinished` | The client closed its sending side, or was silent for 60 s, in the middle of a line. That line isn't run, and the server closes the connection. |
| `ERR unavailable` | Nothing was done, as when the disk or memory is full. Try later. |
| `ERR unconfirmed` | The change may or may not have been saved. The same goes if you get no reply. Read the next section before you send it again. |

### Sending a request again
A program may blindly repeat `LOOKUP`, `RECORD`, `PREVIEW`, `MEMBERS`, `ADD`, `MERGE` and `APART`. If the first one took effect, the repeat changes nothing, except that `APART` puts back a mark that a colleague has released since. That joins nobody, and the mark can be released again. A repeated `ADD` gets `ERR id_taken` if the profile has been corrected since.

**`RELEASE` and `CORRECT` aren't safe to repeat blindly.** After `ERR unconfirmed` or no reply, staff should look first:
- A repeated `RELEASE` withdraws a colleague's newer mark, and a merge can then join two people for good. Send `PREVIEW` of the pair first. If that's `OK`, there's nothing to release. If it's `ERR kept_apart`, the mark may be a new one, which the reply doesn't show. Look for a later `kept apart` or `unconfirmed mark` of the pair in the log, and check with colleagues, since the log can lose lines.
- A repeated `CORRECT` undoes a colleague's later one. Send `RECORD` of that identifier first, and repeat the correction only if the record is still the one that you meant to replace.

`CORRECT` always replaces both the date and the name. So **correcting a name from an old copy of the record puts back the old date,** which can change the survivor too. Start each correction from a fresh `RECORD`, and not from `LOOKUP`, which gives the survivor's date and name.

### When an import is cut off
End every line, including a file's last, and read every reply before you close. Otherwise the import may stop short, and the server logs this, once at most for a connection:

    warn: connection cut off lines=290

The first 290 lines were handled: run, refused or found malformed. No later one ever runs, so go on from line 291. A line that ends the connection isn't counted.

The warning is logged for every `ERR unfinished`. It's also logged if a change was handled on the connection, and it's then reset, its replies can't be delivered, or it's closed for `ERR bad_command` or `ERR too_long`. That's so even if nothing was lost. An ordinary close or a server's stop isn't warned of.

## Running it in an office
There's no sign-in, so listen only where every caller is trusted. Anyone who can connect can read names, add, correct and merge profiles, and make or release any mark. The folder and the files that the server makes are closed to its machine's other users.

Once there's data, set `DATA_THERE=1`. The server then exits with 2 if its data is missing, where otherwise a mistyped folder starts an empty server with only a warning. If its port is in use, it exits with 1.

### The log
The server logs to standard error, and never logs a name.

| Line | When it's logged, and what it gives |
|-|-|
| `merged` | A merge joined two groups. The line gives the survivor, counts the absorbed identifiers, and lists up to 15 of them, beginning with their former survivor. |
| `already merged` | A merge had nothing to do. |
| `kept apart`, `released` | A mark was made or withdrawn. The line gives its two identifiers, in the request's order. |
| `corrected` | A correction changed something. The line gives the identifier and the old and new dates. If the group got another survivor, it also has `survivor` and `former_survivor`. |
| `unconfirmed merge`, `unconfirmed mark`, `unconfirmed release`, `unconfirmed correction` | That change got `ERR unconfirmed`. The line gives the identifiers that it named. |
| `request failed` | A request got `ERR unavailable`, or an addition got `ERR unconfirmed`, and the line gives the cause. Each connection logs a cause of `ERR unavailable` at once, and then at most once in any ten seconds. |
| `connection cut off` | An import may have [stopped short](#when-an-import-is-cut-off). |

No other request is logged, such as a merge that gets `ERR kept_apart`, or a mark, release or correction that changes nothing.

The saved data is the record of what happened, and the log can lose lines, even those of confirmed merges. So send it to a file, and keep room on that file's device. A merge never waits for its line. Lines are lost in these cases:
- A change is logged once it's saved, so a crash can lose the lines of changes that hadn't been answered yet.
- The log can't be written, as when its device is full. Requests are answered as usual, and once it can be written again, one line says how many were lost.
- The log is a pipe or a socket whose reader falls behind. Up to 1 MB of lines wait, and a crash loses them. Past that, lines are dropped, and one line says how many.

### Upgrades
Stop the server cleanly before you upgrade it. After a crash, first start the same build again, and stop that cleanly.

Going back to an older build doesn't always work. One that refuses direction hints can't load the data once a name with one is saved. Nor can a build without `APART`, while the data holds a mark.

### Memory and time
All the data is kept in memory. These are measurements, and not limits or worst cases.
- A million profiles took about 310 MB, 7 s to import and just over a second to load.
- A million marks added about 400 MB, 4 to 7 s to make and another second to load. Merging all those profiles then took up to about 20 s and, while it ran, 400 MB more. The longest identifiers raised the peak to 1.5 GB.
- The time for a million corrections varied with the groups, and from run to run. It was 6 to 14 s in groups of up to four, 39 to 60 s in one group, and 43 to 144 s in 1,000 groups of 1,000.
- Each malformed line costs an import another wait for the disk. 100,000 additions took 0.8 s when all were valid, 3 s when a tenth had a bad date, and 10 s when half did. A slower disk would widen that gap.

Memory is nearly full at 70% of its limit, which is `STET_MEMORY`, or else all that the container or the machine has. Leave room to spare, since the same data can take more after a restart. In one trial, 99 MB became 115 MB.

### Failures
- After a crash or a power failure, start the server again. Every change that it confirmed is still there.
- When the disk or memory is nearly full, every change gets `ERR unavailable`, even a release, or a correction that would change nothing. Queries go on.
- While the disk can't confirm a change, as when its syncs fail, that change gets `ERR unconfirmed`. Later changes get `ERR unavailable`, and so does every query.
- When there's no room for another connection, it gets `ERR unavailable` and is closed. But if one has been open for 5 s and never sent a request, that happens to it instead.

## What's proved
All the proofs assume that memory doesn't run out, and that Stet's libraries do what they claim. Each covers just the part of the server that's named above it.

**The profiles in memory** (src/directory.stet, and the modules that it imports)
- Every identifier that was added looks up one surviving profile, and the survivor's own identifier looks up itself.
- Of two profiles with different identifiers, the earlier survives, or the one with the lower identifier if they tie, in either argument order. A group's survivor would win against each of its members, also after any correction.
- Two identifiers with a mark on them never have the same survivor.
- A group's size is the number of identifiers with its survivor.

**Each change** (`execute` in src/engine.stet)
- No change panics, or separates two identifiers that have the same survivor. A profile is altered only by a correction of that very profile.
- An addition succeeds unless its identifier has another record (`id_taken`). A new profile is a group of its own, and affects nobody else.
- A correction succeeds unless its identifier is unknown (`unknown_id`), and the profile then has the new date and name. It joins and separates nobody, leaves every mark standing, and changes no other group's survivor. If it keeps the date, the same profile survives as before.
- A merge succeeds unless an identifier is unknown (`unknown_id`), or a mark stands between the two groups (`kept_apart`, with the lowest such mark). It gives both groups the chosen survivor, names that one, and affects nobody else.
- Only `APART` of a pair marks it, and only `RELEASE` of that pair ends the mark. Both succeed unless an identifier is unknown (`unknown_id`), or `APART` names one person (`same_person`). Neither changes a profile or a survivor.
- A request that gets one of those four errors changes nothing. Nor does a repeated addition, a correction to what the profile already has, or a merge of a profile with itself or within one group.
- The facts that a change hands over for the log are true: whether a mark, a release or a correction changed anything, a correction's old date, whether it changed its group's survivor and if so from whom to whom, and how many identifiers a merge gave a new survivor. A merge also lists those, or 15 if there are more, each once and beginning with their former survivor.

**Queries** (`look_up` in src/engine.stet)
- `LOOKUP` finds the survivor, and `RECORD` finds the identifier's own profile. Both give `unknown_id` only if it was never added.
- A preview has the survivor and count, or the refusal, that a merge of the same data would have.

**What's logged** (`log_outcome` in src/request_log.stet)
- A merge that succeeded or is unconfirmed always has a line passed to the log, however many warnings came before it.
- So does a correction that changed something or is unconfirmed, and a mark that's confirmed as made or withdrawn.
- Nothing is logged for a mark, a release or a correction that's confirmed and changed nothing, for one of the four errors above, or for a query that's answered.

**A connection** (`handle_connection` in src/talk.stet)
- It's warned of as cut off once at most, and passes no request to the engine after that.

**Snapshots,** the copies of all the data that a restart begins from (src/proofs/snapshots.stet)
- Restoring a snapshot's rows in order gives every identifier the record and the survivor that it had, and brings back every mark. It adds no other identifier or mark, and doesn't panic.

**Reading a request and writing its reply** (src/protocol.stet)
- No line makes the parser panic. A request that's accepted has the command, identifiers, date and name that its words spell.
- A request with the right words is accepted if its identifiers, date and name are valid. An identifier is valid exactly as described above.
- The reply to an accepted request is one line. It begins with `OK` exactly when the request succeeded, and then has the survivor, the profile or the preview that was found.
- `ERR kept_apart` names the mark that was found. An accepted request gets `ERR unavailable` only if Stet's library reported that nothing was done.

## What's only tested
The tests in src/scenes/ run the whole server on a simulated network, disk and clock. The scripts in test/ run the built server. `stet test --scripts` runs both, along with each module's own tests.

**The server as a whole**
- The parts are joined up correctly, from a request's line to its reply, the log and the disk. Replies come in order, and they and the log agree with a plain model across restarts.
- Concurrent clients get answers that some sequential order explains, compared with the same model.
- A repeated addition, merge or mark undoes nothing but a release, whatever came in between.
- No query panics, and a page of `MEMBERS` agrees with a sort of the whole group.

**Requests and replies**
- The input is cut into lines and words correctly.
- The right names are accepted. The tests try each Unicode character (alone, between letters and between direction hints), mixtures of invisible ones, and several kinds of invalid UTF-8. They also try each byte in an identifier.
- Each error other than `ERR kept_apart` is sent under its right name, including `ERR unconfirmed`.
- A connection is closed after 60 s of silence, or if it begins as HTTP.

**Saving and failures**
- What clients were told, of merges, marks and corrections, survives crashes, power failures, disk faults and snapshots. That includes turning a snapshot's rows into bytes, and getting those to the disk and back.
- A change that gets `ERR unavailable` leaves no trace.
- A name comes back as it was sent after a power failure or a clean restart, and an earlier build's data with invisible names loads.

**The log**
- Each line says what it should, and holds no name. An unconfirmed mark or release gets one.
- Through crashes and disk faults, a confirmed merge is logged once, and a logged merge is kept.
- The log of four concurrent clients is enough to rebuild their groups, and a reader who follows merges and corrections there has the survivors that lookups give.
- Each connection logs each cause of `ERR unavailable` at once, and then at most once in ten seconds.
- The right endings get `ERR unfinished` or a cut-off warning, and exactly the lines that it counts were handled.

**The built server**

| Script | What it tries |
|-|-|
| test/merges.stet | Eight clients import and merge 200,000 profiles. |
| test/marks.stet | A million profiles get a million marks. |
| test/corrections.stet | A huge group's survivor is corrected 50,000 times. |
| test/imports.stet | Clients close or reset their connections, in imports of up to 100,000 lines. |
| test/connections.stet | There's no room for another connection. |
| test/memory.stet | 36 busy or slow clients call while 40 MB of memory fills up. |
| test/warnings.stet | An import of 500,000 profiles doesn't fit. |
| test/starts.stet | The port is in use, the folder is mistyped or the log's device is full. It also checks that the data is private. |
| slow/stalls.stet | Clients stall. This takes over a minute, so it's run by hand, as its first lines say. |

## What's checked at run time
A snapshot that repeats an identifier with other details, names an unknown one, or both merges and marks a pair, stops the server as it loads. The server is proved not to produce such rows itself.
