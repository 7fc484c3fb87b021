// Data that earlier builds wrote still opens, and answers as it should.
import server/scenarios { as_user, becomes_true, kill, start, wait }
import /src/main { curator_login, with_server_on }
import ./helpers {
  admit, close_round, entry, expect_cereal_order, expect_only_carol_curates, expect_second_spelling,
  expect_selection, gene, list_of, log_in, next_round, only_overlap, overlap_count, overlaps,
  post_chromosomes, post_genes, put_round, restart_naming, rht, round, seal, stand, standing_slr1,
  stretch, third_round, through, try_seal,
}

with scenarios

// Each is a folder of test/old_stores. An earlier build wrote it in a scene, so its passwords only
// work in one.
type OldStore =
  | two_spellings
  | repeated_overlaps
  | introductions
  | two_curators
  | mistyped_limit
  | invisible_names

const old_files = embed "../../test/old_stores/"

fn OldStore.file(self, name: Str) -> [u8] {
  (_, contents) = old_files.first_where(((path, _)) => path == "{@name}/{name}")
    else panic("the store has that file")
  contents
}

fn with_old_store(store: OldStore, settings: [Str] = curator_login, scenario: fn()) {
  files: List<(Str, [u8])> = [
    ("old/state.0", store.file("state.0")),
    ("old/state.1", store.file("state.1")),
  ]
  data_folder: List<Str> = ["DATA=old"]
  with_server_on(files, data_folder + settings, scenario)
}

// ## two_spellings

// The build of saved/0002 wrote this store.
// - IWGSC-2.1 has 1B, "4B" and "4B ", and Yr9 lies at 1B 1 to 240,000,000.
// - 2027-Q1 is open for an hour, with a limit of 5,000,000. Ann has sealed Yr9, Bo a stretch in it
//   and the start of "4B", and Cy the start of "4B ".
// - Di, Ann and Bo sealed one gene in 2026-Q3 and in 2026-Q4, and then Di was dismissed. Q3 has
//   closed. The server was killed while Q4 was closing, after Di's turn.

test "old entries keep their territory and are compared, and two old spellings stay apart" {
  with_old_store(:two_spellings, () => {
    labs = ["ann", "bo", "cy"].map(name => log_in(name))
    for _ in 0..2 {
      expect labs.map(lab => lab.get(entry).int_at("territory")) == [100_000, 600_001, 100_000]
      kill()
      start([])
    }

    close_round()
    expect labs.map(lab => lab.get(overlaps).int_at("items.size")) == [1, 1, 0]
    expect labs[0].get(overlaps).json_at("items.0.own_targets") == list_of([gene("wheat", "Yr9")])
  })
}

test "either of two old spellings can be corrected, and a third is refused" {
  with_old_store(:two_spellings, () => {
    curator = log_in("curator")
    expect becomes_true(1m, () => curator.get("/rounds/2026-Q4").text_at("status") == "closed")
    expect post_chromosomes(curator, [("IWGSC-2.1", "4B")], length: 500).status() == 204
    expect post_chromosomes(curator, [("IWGSC-2.1", "4B ")], length: 600).status() == 204
    expect_second_spelling(post_chromosomes(curator, [("IWGSC-2.1", "4b")]), 0, "4B")

    listed = curator.get("/chromosomes")
    expect listed.int_at("items.size") == 4
    expect listed.int_at("items.2.length") == 500 and listed.int_at("items.3.length") == 600
  })
}

test "a round that had closed in old data answers as it did" {
  with_old_store(:two_spellings, () => {
    lists = ["di", "ann", "bo"].map(name => log_in(name).get("/rounds/2026-Q3/overlaps"))
    expect lists.map(list => list.int_at("items.size")) == [0, 1, 1]
  })
}

test "a round that was closing in old data tells the laboratory that it had already skipped" {
  with_old_store(:two_spellings, () => {
    labs = ["di", "ann", "bo"].map(name => log_in(name))
    admit(log_in("curator"), labs[0])
    wait(1m)
    expect labs.map(lab => overlap_count(lab, "/rounds/2026-Q4")) == [none, 1, 1]
  })
}

// ## repeated_overlaps

// The build of saved/0005 wrote this store. Its five laboratories are members.
// - 2027-Q1, 2026-Q3 and 2026-Q4 have closed, in that order.
// - Ann and Bo sealed Rht-B1 in 2027-Q1, and were introduced. Cy has sealed nothing.
// - Di and Ed sealed Vrn-A1 in all three, and have an overlap in each. Di agreed to that of
//   2026-Q4.

test "old overlaps keep their rounds, their agreements and their introductions" {
  with_old_store(:repeated_overlaps, () => {
    told = log_in("ann").get(overlaps)
    expect told.int_at("items.size") == 1
    expect told.text_at("items.0.partner.lab") == "The bo laboratory"
    expect told.json_at("items.0.partner.targets") == list_of([gene("wheat", "Rht-B1")])

    di = log_in("di")
    for quarter in ["2026-Q3", "2026-Q4", "2027-Q1"] {
      listed = di.get("/rounds/{quarter}/overlaps")
      expect listed.int_at("items.size") == 1 and listed.text_at("items.0.quarter") == quarter
      expect listed.text_at("items.0.status")
        == if quarter == "2026-Q4" { "agreed" } else { "undecided" }
    }
  })
}

test "an overlap in old data continues, even after a gap, and only for the same two" {
  with_old_store(:repeated_overlaps, () => {
    [curator, ann, bo, cy] =
      ["curator", "ann", "bo", "cy"].map(name => log_in(name)) else panic("there are four")
    expect put_round(curator, 1h, path: next_round).status() == 201
    expect put_round(curator, 2h, path: third_round).status() == 201
    for lab in [ann, cy] { seal(lab, [rht], next_round) }
    close_round()
    with_cy = only_overlap(ann, next_round, "?new=true")
    expect only_overlap(ann, next_round) == with_cy
    expect ann.get("/overlaps/{with_cy}").text_at("status") == "undecided"

    seal(ann, [rht], third_round)
    stand(bo, [through("2027-Q3", rht)])
    seal(cy, [gene("wheat", "Rht1")], third_round)
    close_round()
    listed = ann.get("{third_round}/overlaps")
    expect listed.int_at("items.size") == 2 and not listed.contains(with_cy)
    expect listed.body.contains(ann.get(overlaps).json_at("items.0"))
    new = ann.get("/overlaps/{only_overlap(ann, third_round, "?new=true")}")
    expect new.text_at("quarter") == "2027-Q3" and new.text_at("status") == "undecided"
  })
}

test "of several old overlaps that fit, the one with the latest quarter continues" {
  with_old_store(:repeated_overlaps, () => {
    (di, ed) = (log_in("di"), log_in("ed"))
    expect put_round(log_in("curator"), 1h, path: next_round).status() == 201
    for lab in [di, ed] { seal(lab, [gene("wheat", "Vrn-A1")], next_round) }
    close_round()
    expect di.get("{next_round}/overlaps").body == di.get(overlaps).body
  })
}

// ## introductions

// The build of saved/0009 wrote this store, and sent Ann the list.json that's beside it.
// In 2027-Q1 she was introduced to "Zea Group", "barley lab" and "Oat Lab", whose overlaps are
// high, and to "Avena Unit", whose overlap is medium.

test "the plain list of old introductions is just what it was, and so is its `next`" {
  with_old_store(:introductions, () => {
    ann = log_in("ann")
    expect ann.get(overlaps).bytes() == OldStore.introductions.file("list.json")
    expect ann.get("{overlaps}?limit=2").text_at("next")
      == "EwHCYTRhMGU4M2NhNDE3Y2IwZmVhNmNkZTYyNTJkNzJjZTc5"
  })
}

test "old introductions are listed by grade and name" {
  with_old_store(:introductions, () => expect_cereal_order(log_in("ann")))
}

// ## two_curators

// The build of saved/0009 wrote this store. "curator" admitted Bo, and a restart added "carol".

test "of two curators in old data, both stay until a start names one" {
  is_named_at_once = each(true, false)
  former =
    as_user("curator").with_header("authorization", "Bearer [REDACTED]")
  bo = as_user("bo").with_header("authorization", "Bearer [REDACTED]")
  settings: List<Str> = if is_named_at_once {
    ["CURATOR_NAME=carol", "CURATOR_PASSWORD=carol password"]
  } else {
    []
  }

  with_old_store(:two_curators, settings, () => {
    if not is_named_at_once {
      restart_naming("bo")
      for curator in [former, log_in("carol")] { expect curator.get("/labs").status() == 200 }
      restart_naming("carol")
    }

    expect_only_carol_curates(former, bo)
  })
}

// ## mistyped_limit

// The build of saved/0009 wrote this store. 2027-Q1 is open for an hour, with a limit of
// 5,000,000,000 and a `gene_territory` of 1,000. Ann has sealed all of R's 4B, and Cy a stretch
// that meets Bo's standing one. Ann and Dee have SLR1 standing, and Dee 6,000,000 positions before
// it.

test "a limit in old data can be lowered, and an entry that's over it can be sealed again" {
  with_old_store(:mistyped_limit, () => {
    [ann, bo, cy, dee] =
      ["ann", "bo", "cy", "dee"].map(name => log_in(name)) else panic("there are four")
    expect put_round(log_in("curator"), 1h, limit: 5_000_000, gene_territory: 1_000).status() == 200
    expect try_seal(ann, [stretch(1, 700_000_000)]).text_at("error") == "too_much_territory"
    seal(ann, [rht])
    close_round()

    expect_selection(ann, round, [standing_slr1], [], 3_456)
    expect only_overlap(ann, round) == only_overlap(dee, round)
    expect ann.get(overlaps).text_at("items.0.grade") == "high"
    expect only_overlap(bo, round) == only_overlap(cy, round)
  })
}

// ## invisible_names

// The build of saved/0009 wrote this store. The invisible characters are in angle brackets.
// are in angle brackets.
// - The reference "<FEFF>R" has its own 4B, and R also has "4B<200B>".
// - Ann and Bo both have maize's "D8<200B>" standing, which is listed.
// - Barley's Sln1 has the synonym "Slender<00AD>1" and the group "DELLA<200B>".

test "old names with invisible characters still meet, and can be read, corrected and removed" {
  with_old_store(:invisible_names, () => {
    (curator, ann, bo) = (log_in("curator"), log_in("ann"), log_in("bo"))
    listed: List<(Str, Str)> = [("\u{feff}R", "4B"), ("\u{feff}R", "4D"), ("R", "4B\u{200b}")]
    expect post_chromosomes(curator, listed, length: 500).status() == 204
    expect put_round(curator, 1h, limit: 5_000_000, gene_territory: 1_000).status() == 201
    seal(ann, [stretch(1, 500, reference: "\u{feff}R")])
    expect try_seal(ann, [stretch(1, 501, reference: "\u{feff}R")]).text_at("error")
      == "unlisted_stretch"
    close_round()
    expect only_overlap(ann, round) == only_overlap(bo, round)

    sln1 = curator.get("/genes?crop=barley&name=Sln1").body
    expect post_genes(curator, [`{"crop":"barley","name":"Sln1","locations":[]}`]).status() == 204
    expect curator.get("/genes?crop=barley&name=Sln1").body == sln1

    d8 = "/genes?crop=maize&name=D8%E2%80%8B"
    expect ann.get(d8).text_at("name") == "D8\u{200b}"
    expect curator.delete(d8).status() == 204 and ann.get(d8).status() == 404
  })
}
