// Placeholders, partial files and companions: a download waits until it has finished.
import file_details
import io
import server/scenarios { read_file, wait, write_file }
import ./helpers/commands { listed_corrections, start_watching }
import ./helpers/machine {
  download, drag, files_later, give_own_disk, names_in, on_machine, with_disk, with_machine,
  with_two_disks,
}

test "Firefox's placeholder stays until the partial file has replaced it" with scenarios {
  with_machine(() => {
    process = start_watching()
    download("a.jpg", "")
    download("a.Xk3_a9Qz.jpg.part", "picture")
    wait(10m)
    expect files_later() == "Downloads/a.Xk3_a9Qz.jpg.part, Downloads/a.jpg"

    drag("Downloads/a.Xk3_a9Qz.jpg.part", "Downloads/a.jpg")
    expect files_later() == "Pictures/a.jpg" and read_file("Pictures/a.jpg") == "picture"
    expect process.stderr() == "sorted a.jpg -> Pictures/a.jpg\n"
  })
}

test "a download is sorted, though its placeholder was removed and made again" with scenarios {
  with_disk(:without_birth_times, () => {
    _ = start_watching()
    download("a.jpg", "")
    wait(300ms)
    on_machine(() => {
      file_details.make_hard_link("Downloads/a.jpg", "keepsake")  // The next gets another inode.
      io.remove("Downloads/a.jpg")
    })

    download("a.jpg", "")
    wait(1s)
    download("a.jpg", "picture")
    expect files_later() == "Pictures/a.jpg"
  })
}

test "a download is sorted, though it began under its final name" with scenarios {
  with_disk(:with_birth_times, () => {
    _ = start_watching()
    download("a.jpg", "picture")
    wait(1s)
    drag("Downloads/a.jpg", "Downloads/a.jpg.part")
    expect files_later() == "Downloads/a.jpg.part"

    drag("Downloads/a.jpg.part", "Downloads/a.jpg")
    expect files_later() == "Pictures/a.jpg"
  })
}

test "a download with a control file beside it stays until that has gone" with scenarios {
  with_machine(() => {
    _ = start_watching()
    for name in ["a", "a.aria2"] { download(name, "%PDF") }
    expect files_later() == "Downloads/a, Downloads/a.aria2"

    on_machine(() => io.remove("Downloads/a.aria2"))
    expect files_later() == "Documents/a"
  })
}

test "a file stays if Firefox's partial file appears while it's waiting its turn" with scenarios {
  with_machine(() => {
    for number in 10..30 { download("{number}.pdf", "%PDF {number}") }
    download("z.pdf", "%PDF old")
    _ = start_watching()
    scenarios.set_disk_fault(:slow(100ms))
    scenarios.wait_for(1m, () => read_file("Documents/10.pdf") is not none)

    write_file("Downloads/z.Xk3_a9Qz.pdf.part", "%PDF new")
    wait(2s)
    expect read_file("Downloads/29.pdf") is not none  // The batch is still going.
    wait(1m)
    expect names_in("Downloads") == ["z.Xk3_a9Qz.pdf.part", "z.pdf"]

    drag("Downloads/z.Xk3_a9Qz.pdf.part", "Downloads/z.pdf")
    wait(10s)
    expect read_file("Documents/z.pdf") == "%PDF new" and listed_corrections().is_empty()
  })
}

test "a file stays if Firefox's partial file appears while it's being copied" with scenarios {
  with_two_disks(:reusing_inodes, () => {
    download("big.jpg", "picture")
    _ = start_watching()
    scenarios.set_disk_fault(:slow(2s))
    scenarios.wait_for(1m, () => not names_in("Pictures").is_empty())

    write_file("Downloads/big.Xk3_a9Qz.jpg.part", "half")
    wait(1m)
    expect files_later() == "Downloads/big.Xk3_a9Qz.jpg.part, Downloads/big.jpg"
    expect listed_corrections().is_empty()
  })
}

test "whenever a companion appears, and however slow the disk is, it keeps its file"
    with scenarios {
  set_time_limit(120s)
  (companion, grace) = each(("b.Xk3_a9Qz.jpg.part", 1s), ("b.jpg.aria2", 0s))
  (sync_time, last_sync) = (each(300ms, 3s), 30)
  syncs = each(0..=last_sync)
  with_machine(() => {
    if each(false, true) { give_own_disk("Pictures") }
    for name in ["a.jpg", "b.jpg"] { download(name, name) }
    _ = start_watching()
    scenarios.set_disk_fault(:slow(sync_time))
    wait(4s + sync_time * syncs + sync_time / 2)

    write_file("Downloads/{companion}", "half")
    wait(grace)
    was_in_time = read_file("Downloads/b.jpg") is not none
    if syncs == 0 { expect was_in_time }
    if syncs == last_sync { expect not was_in_time }  // So no moment was left out.

    wait(2m)
    place = if was_in_time { "Downloads/b.jpg" } else { "Pictures/b.jpg" }
    expect files_later() == [place, "Downloads/{companion}", "Pictures/a.jpg"].sorted().join(", ")
    expect listed_corrections().is_empty()
  })
}
