# If you used an earlier copy
This page is for a project that already has an earlier copy of the package. A new user needs only
[README.md](README.md).

## Errors that Stet may report

- Earlier copies didn't need a step's pattern to end in `..`. Stet reports `fields-left` wherever
  you have to add it.
- If you ran `stet accept` with a copy that had no printing.stet, Stet reports `old-bytes` though
  nothing is wrong. Run `stet accept` with the `:same` words that the errors give.

## Converting what an earlier copy saved
**A value with no recorded version is read as a first-version value,** as it is by itself. Earlier
copies of this package recorded no versions in a `Snapshot`, `Commit`, `Decision`, `Either` or
`Pair`, so 300 cents that one saved at version 2 would be upgraded again, and read as 30000. Nothing
can tell such data from first-version data. First-version values need nothing done, and nor does
anything inside a saved record of your own.

If you have such data, do this **before you take this copy:**

1. Stop whatever writes it, and back it up. Only you can tell which values were written after a type
   got its second version, as from the date of that release.
2. In a one-off program that has the earlier copy, read each of those as the types that it was
   written with. Save it again as `Versioned(value)`, which writes just what this copy would. Leave
   the first-version ones alone.

       type Versioned = distinct Either<Payment, Text>
       Versioned is Json, Bytes { is_saved = true }

3. Discard your snapshots and rebuild them later, if they may have been folded from old events that
   were read without their upgrade.
4. Take this copy, for every program that reads or writes the data. If Stet reports `old-bytes`
   because a type "is now read with its version", run `stet accept` with the `:lost` words that the
   errors give. That deletes none of your data. Stet only reports this for types that are already in
   saved/, so don't count on being warned.

The same rule holds for one of those that you send by itself, as in a request, and for a list, a
map, a tuple or a stand-in that has one. To go on sending it with no versions, wrap it in a
`distinct` type whose line doesn't say `is_saved`.
