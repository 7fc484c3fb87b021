// The curator's tables.
import json { Json }
import unicode
import server/store
import ./names { Name }
import ./stretches { Position, Stretch }

pub data Chromosome is Json { reference: Name, name: Name, length: Position }

// A gene as a laboratory names it. Different crops may use one name for unrelated genes.
pub data GeneName is Json { crop: Name, name: Name }

// A crop and a name, in a form that ignores case and any spaces at their ends.
pub type GeneKey = (Text, Text)

pub fn GeneName.key(self) -> GeneKey {
  claim result.0 == unicode.name_key(@crop) and result.1 == unicode.name_key(@name)

  (unicode.name_key(@crop), unicode.name_key(@name))
}

pub fn GeneName.invisible(self) -> Char? {
  names.invisible_in(@crop) else names.invisible_in(@name)
}

pub type Synonyms = List<Name> where it.size <= 50
pub type Locations = List<Stretch> where it.size <= 20
pub type Extent = Int where 0 <= it <= 20 * 1_000_000_000_000  // the most that those add up to

// Genes that have the same `group` are equivalent. `locations` says where the gene lies on each
// reference.
pub data Gene is Json {
  crop: Name,
  name: Name,
  synonyms: Synonyms = [],
  group: Name? = none,
  locations: Locations = [],
}

pub fn Gene.key(self) -> GeneKey {
  claim result.0 == unicode.name_key(@crop) and result.1 == unicode.name_key(@name)

  GeneName { crop: @crop, name: @name }.key()
}

pub spec fn Gene.has_synonym(self, key: GeneKey) -> Bool {
  any name in @synonyms { GeneName { crop: @crop, name }.key() == key }
}

// How many positions a gene covers on the reference where it covers the most. Locations on the same
// ground each count.
pub fn Gene.extent(self) -> Extent {
  claim every reference: Text {
    @locations.sum(location => stretches.length_on(reference, location)) <= result
  }

  claim result == 0 or any widest in @locations {
    @locations.sum(location => stretches.length_on(widest.reference, location)) == result
  }

  @locations.map(location => @total_length(location.reference)).max() else 0
}

fn Gene.total_length(self, reference: Text) -> Extent {
  claim result == @locations.sum(location => stretches.length_on(reference, location))

  @locations.sum(location => if location.reference == reference { location.length() } else { 0 })
}

// What the curator sends for a gene. A field that's left out is none, and a null group is
// `some(none)`.
pub data GeneRow {
  crop: Name,
  name: Name,
  synonyms: Synonyms? = none,
  group: Name?? = none,
  locations: Locations? = none,
}

pub GeneRow is Json { null_is_none = false }

fn GeneRow.key(self) -> GeneKey { GeneName { crop: @crop, name: @name }.key() }

pub fn GeneRow.invisible(self) -> Char? {
  if (GeneName { crop: @crop, name: @name }).invisible() is some(char) { return char }
  if @synonyms?.first_where(name => names.invisible_in(name) is not none) is some(synonym) {
    return names.invisible_in(synonym)
  }

  if @group is some(some(group)) { names.invisible_in(group) } else { none }
}

fn GeneRow.applied_to(self, listed: Gene?) -> Gene {
  var gene = Gene { crop: @crop, name: @name }
  if listed is some(earlier) { gene = Gene { ..earlier, crop: @crop, name: @name } }
  if @synonyms is some(synonyms) { gene.synonyms = synonyms }
  if @group is some(group) { gene.group = group }
  if @locations is some(locations) { gene.locations = locations }
  gene
}

spec fn GeneRow.is_shown_in(self, gene: Gene) -> Bool {
  gene.crop == @crop
    and gene.name == @name
    and (@synonyms is none or @synonyms == gene.synonyms)
    and (@group is none or @group == some(gene.group))
    and (@locations is none or @locations == gene.locations)
}

// What's left out is as it was, which for a new gene is empty.
spec fn GeneRow.keeps_the_rest(self, listed: Gene?, gene: Gene) -> Bool {
  earlier = listed else Gene { crop: @crop, name: @name }
  (@synonyms is not none or gene.synonyms == earlier.synonyms)
    and (@group is not none or gene.group == earlier.group)
    and (@locations is not none or gene.locations == earlier.locations)
}

pub data GeneIndexes { any_name: store.Index<GeneKey> }

pub GeneIndexes is store.Indexes<GeneKey, Gene> {
  fn add_keys(edit self, key: GeneKey, gene: Gene) {
    claim every wanted: GeneKey {
      @any_name.has(wanted)
        == ((old @any_name).has(wanted) or wanted == key or gene.has_synonym(wanted))
    }

    var keys = Set.of([key])
    for at, name in gene.synonyms {
      invariant every wanted: GeneKey {
        keys.has(wanted)
          == (wanted == key or any i in 0..at {
            GeneName { crop: gene.crop, name: gene.synonyms[i] }.key() == wanted
          })
      }

      keys.add(GeneName { crop: gene.crop, name }.key())
    }

    for each_key in keys {
      invariant every wanted: GeneKey {
        @any_name.has(wanted)
          == ((old @any_name).has(wanted) or (keys.has(wanted) and not _rest.has(wanted)))
      }

      @any_name.add_unique(each_key)
    }
  }
}

// These find a spelling whatever its case and spaces. Old data may have two, so neither is unique.
pub data ChromosomeIndexes { reference: store.Index<Text>, name: store.Index<(Text, Text)> }

pub ChromosomeIndexes is store.Indexes<(Text, Text), Position> {
  fn add_keys(edit self, key: (Text, Text), _length: Position) {
    @reference.add(unicode.name_key(key.0))
    @name.add((key.0, unicode.name_key(key.1)))
  }
}

pub type Catalog {
  // Each chromosome's length, by its reference and its name.
  pub readonly chromosomes: store.Table<(Text, Text), Position, store.InMemory, ChromosomeIndexes> =
    store.Table(),
  pub readonly genes: store.Table<GeneKey, Gene, store.InMemory, GeneIndexes> = store.Table(),
}

pub Catalog is store.Tables

pub fn Catalog.new() -> Catalog { Catalog {} }

pub spec fn Catalog.lists(self, gene: Gene) -> Bool { @genes.row(gene.key()) == gene }

spec fn Catalog.has_chromosome(self, reference: Text, name: Text) -> Bool {
  @chromosomes.row((reference, name)) is not none
}

spec fn Catalog.has_reference(self, reference: Text) -> Bool {
  any name: Text { @has_chromosome(reference, name) }
}

spec fn is_respelling(one: Text, other: Text) -> Bool {
  one != other and unicode.name_key(one) == unicode.name_key(other)
}

// Stretches on two spellings never meet. So any two that are listed were both there already.
spec fn Catalog.has_no_new_respelling(self, before: Catalog) -> Bool {
  every reference: Text, name: Text, other_reference: Text, other_name: Text {
    if @has_chromosome(reference, name) and @has_chromosome(other_reference, other_name) {
      if reference == other_reference {
        if is_respelling(name, other_name) { before.has_chromosome(reference, name) }
      } else {
        if is_respelling(reference, other_reference) { before.has_reference(reference) }
      }
    }
  }
}

// Whether this reference and name would be a second spelling of `first`.
spec fn Catalog.respells(self, reference: Text, name: Text, first: Text) -> Bool {
  if @has_reference(reference) {
    not @has_chromosome(reference, name)
      and @has_chromosome(reference, first)
      and is_respelling(name, first)
  } else {
    @has_reference(first) and is_respelling(reference, first)
  }
}

// Returns the listed spelling, of its reference or else of its name, that this one differs from.
fn Catalog.first_spelling(self, reference: Text, name: Text) -> Text? {
  claim if result is some(first) { @respells(reference, name, first) }
  claim if result is none {
    every first: Text { not @respells(reference, name, first) }
  }

  if @chromosomes.has((reference, name)) { return none }
  if @chromosomes.count_under(reference) == 0 {
    alike = @chromosomes.all_with_key(it => it.reference, unicode.name_key(reference))
    (first, _) = try alike.limit(1).keys().first()
    return first
  }

  alike = @chromosomes.all_with_key(it => it.name, (reference, unicode.name_key(name)))
  (_, first) = try alike.limit(1).keys().first()
  first
}

// Returns an invisible character in whichever of its reference and its name isn't listed yet.
pub fn Catalog.new_invisible(self, chromosome: Chromosome) -> Char? {
  Chromosome { reference, name, .. } = chromosome
  if @chromosomes.has((reference, name)) { return none }
  if @chromosomes.count_under(reference) > 0 { return names.invisible_in(name) }
  names.invisible_in(reference) else names.invisible_in(name)
}

// `at` is the chromosome's position in its batch.
pub data SecondSpelling { at: Int, first: Text }

// Adds each chromosome, or corrects its length. None is ever removed, since sealed entries may name
// it. If this fails, the change that it's in has to be given up.
pub fn Catalog.put_chromosomes(edit self, chromosomes: [Chromosome]) {
  claim @has_no_new_respelling(old self)
  claim if fails SecondSpelling(second) {
    chromosomes.get(second.at) is some(one) and @respells(one.reference, one.name, second.first)
  }

  claim if succeeds {
    every one in chromosomes { @chromosomes.row((one.reference, one.name)) is not none }
  }

  claim every key: (Text, Text) {
    chromosomes.any(one => key.0 == one.reference and key.1 == one.name)
      or @chromosomes.row(key) == (old @chromosomes).row(key)
  }

  for at, chromosome in chromosomes {
    invariant @has_no_new_respelling(old self)

    Chromosome { reference, name, length } = chromosome
    if @first_spelling(reference, name) is some(first) { fail SecondSpelling { at, first } }
    @chromosomes.put((reference, name), length)
  }
}

// Only stretches that pass this are accepted. Otherwise "chr4B" would quietly miss "4B".
pub fn Catalog.has_stretch(self, stretch: Stretch) -> Bool {
  @chromosomes.get((stretch.reference, stretch.chromosome)) is some(length)
    and stretch.end <= length
}

// `at` is the gene's position in its batch.
pub type BadGene = unlisted_location(at: Int) | listed_twice(at: Int) | name_taken(at: Int)

// Adds each row's gene, or corrects the one that has its crop and name. One batch may move a
// synonym from one gene to another. If this fails, the change that it's in has to be given up.
pub fn Catalog.put_genes(edit self, rows: [GeneRow]) {
  // The rules in state_rules.stet need this form, which doesn't depend on working out a row's key.
  claim if succeeds {
    every key: GeneKey {
      @genes.row(key) == (old @genes).row(key)
        or (@genes.row(key) is some(gene) and any row in rows {
          row.is_shown_in(gene) and row.keeps_the_rest((old @genes).row(key), gene)
        })
    }
  }

  claim if succeeds {
    every row in rows {
      @genes.row(row.key()) is some(gene)
        and row.is_shown_in(gene)
        and row.keeps_the_rest((old @genes).row(row.key()), gene)
    }
  }

  claim every key: GeneKey {
    rows.any(row => row.key() == key) or @genes.row(key) == (old @genes).row(key)
  }

  genes = rows.map(row => row.applied_to(@genes.get(row.key())))
  var keys = Set<GeneKey>()
  for at, gene in genes {
    invariant every i in 0..at { keys.has(genes[i].key()) }
    invariant every i in 0..at {
      every j in 0..i { genes[i].key() != genes[j].key() }
    }

    // Locations that are kept aren't checked again, since their chromosome may have been shortened.
    if rows[at].locations is some(sent) and not sent.all(location => @has_stretch(location)) {
      fail BadGene.unlisted_location(at)
    }

    if not keys.add(gene.key()) { fail BadGene.listed_twice(at) }
    @genes.remove(gene.key())
  }

  for at, gene in genes {
    if @genes.has_conflict(gene.key(), gene) { fail BadGene.name_taken(at) }
    @genes.put(gene.key(), gene)
  }
}

// Finds a gene by its name or by any of its synonyms.
pub fn Catalog.find_gene(self, name: GeneName) -> Gene? {
  claim every key: GeneKey {
    if @genes.row(key) is some(gene) and (key == name.key() or gene.has_synonym(name.key())) {
      result == gene
    }
  }

  claim if result is some(gene) {
    any key: GeneKey {
      @genes.row(key) == gene and (key == name.key() or gene.has_synonym(name.key()))
    }
  }

  (_, gene) = try @genes.find(it => it.any_name, name.key())
  gene
}

pub fn Catalog.remove_gene(edit self, gene: Gene) { @genes.remove(gene.key()) }
