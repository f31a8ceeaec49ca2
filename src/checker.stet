// Checks a whole file. Its lines may come in any order, so they're all gathered before any gene is
// judged. Only what would be stored is held in memory, and not the file's text.
import error
import ./annotation { CodingSegment, Exon, Gene, Location, Transcript }
import ./gff { Feature }
import ./lines
import ./problems { Problem, Rule }

part checker_claims

// A file is held to this as it arrives, and a packed one again as it's unpacked.
pub const max_file_bytes = 2 << 30

// These bound a check's memory and a stored gene's size. The explanations in problems.stet give the
// same numbers. A line counts as a feature once for each of its parents, unless it's skipped.
pub data Limits {
  features: Size = 5_000_000,
  features_per_gene: Size = 50_000,
  line_bytes: Size = 1 << 20,
  skipped_types: Size = 200,
  unpacked_bytes: Size = max_file_bytes,
}

// `skipped` has the number of lines of each type that isn't stored.
pub type Verdict = sound(genes: List<Gene>, skipped: Map<Text, Int>) | faulty(List<Problem>)

const byte_order_mark: [u8] = [0xef, 0xbb, 0xbf]

// `source` returns the file's next chunk, or none at its end. `pause` is called often, so that a
// long check can let other work run, or be stopped by its failure.
pub fn check<E>(
  source: fn() -> List<u8>? fails E | error.Error,
  pause: fn() fails error.Error,
  limits: Limits = Limits {},
) -> Verdict {
  // A file is accepted only if `next_feature` had no more, none had a fault, and its genes hold as
  // many features as were read.
  claim if succeeds and result is :sound(_, _) { last next_feature returned none }
  claim if succeeds and result is :sound(_, _) {
    every next_feature(_, _, _) returned line {
      if line is some(it) { it.broken.is_empty() }
    }
  }

  claim if succeeds and result is :sound(genes, _) {
    features_in(genes) == next_feature.calls.sum(call => times_stored(call.result else none))
  }

  // Every other line is counted under its type.
  claim if succeeds and result is :sound(_, skipped) {
    every name: Text {
      (skipped.get(name) else 0)
        == next_feature.calls.sum(call => times_skipped(call.result else none, name))
    }
  }

  var draft = Draft { limits }, reader = lines.Reader(limits.line_bytes), features = 0
  var is_in_sequence = false
  loop {
    invariant features == next_feature.calls.sum(call => times_stored(call.result else none))
    invariant if draft.problems.is_empty() { draft.is_readable() and draft.held() == features }
    invariant if draft.problems.is_empty() {
      every next_feature(_, _, _) returned line { line is some(it) and it.broken.is_empty() }
    }

    invariant if draft.problems.is_empty() {
      draft.skipped.size <= limits.skipped_types and every name: Text {
        (draft.skipped.get(name) else 0)
          == next_feature.calls.sum(call => times_skipped(call.result else none, name))
      }
    }

    var feature = next_feature(edit reader, edit is_in_sequence, () => {
      pause()
      source()
    }) else break

    if feature.kind != :skipped { features += max(feature.parents.size, 1) }
    if features > limits.features {
      // No gene can be judged, since the rest of it may be further on.
      return :faulty(draft.problems + [Problem { line: reader.number, rule: :too_many_features }])
    }

    draft.add(reader.number, feature)
  }

  if reader.stops_mid_line { draft.report(reader.number, :no_line_ending) }
  if features == 0 {
    return :faulty([Problem { line: 1, rule: :no_genes }] + draft.problems)
  }

  draft.judge(pause)
}

fn next_feature<E>(
  edit reader: lines.Reader,
  edit is_in_sequence: Bool,
  source: fn() -> List<u8>? fails E,
) -> Feature? {
  claim if succeeds and result is some(found) and found.broken.is_empty() { found.is_complete() }

  // It passes over no line that was parsed as a feature.
  claim if succeeds {
    every gff.parse_line(_) returned parsed { parsed is none or parsed == result }
  }

  claim if succeeds {
    every gff.is_feature_after_fasta(_) returned is_feature {
      if is_feature {
        result is some(found) and found.broken == [:feature_after_fasta]
      }
    }
  }

  loop {
    if not reader.next(source) { return none }

    if is_in_sequence {
      if not gff.is_feature_after_fasta(reader.line()) { continue }
      return Feature { broken: [:feature_after_fasta] }
    }

    :whole(line) = reader.line() else return Feature { broken: [:line_too_long] }
    text = if reader.number == 1 { line.strip_prefix(byte_order_mark) else line } else { line }
    if gff.parse_line(text) is some(feature) { return feature }
    is_in_sequence = gff.begins_sequence(text)
  }
}

// A gene's or a transcript's own line. Its location is none if that's unreadable.
data Heading { id: Text, type_name: Text?, name: Text?, line: Int, location: Location? }

// The exons and coding segments that name one parent.
data Parts {
  exons: List<Exon> = [],
  coding: List<CodingSegment> = [],
  unreadable_lines: List<Int> = [],  // Those that have no location.
  lacks_coding: Bool = false,        // Whether one of those is a coding segment.
}

fn Parts.size(self) -> Int { @exons.size + @coding.size + @unreadable_lines.size }

type Draft {
  limits: Limits,
  ids: Set<Text> = Set(),
  genes: List<Heading> = [],
  transcripts: Map<Text, List<Heading>> = Map(),  // by gene
  strays: List<Heading> = [],                     // Transcripts that don't name exactly one gene.
  parts: Map<Text, Parts> = Map(),                // by transcript
  skipped: Map<Text, Int> = Map(),                // by type
  problems: List<Problem> = [],
}

fn Draft.report(edit self, line: Int, rule: Rule) { @problems.push(Problem { line, rule }) }

fn Draft.add(edit self, line: Int, take feature: Feature) {
  proved require if feature.broken.is_empty() { feature.is_complete() }
  claim if @problems.is_empty() {
    (old @problems).is_empty() and (old feature).broken.is_empty()
  }

  claim if @problems.is_empty() and (old self).is_readable() {
    @is_readable() and @held() == (old self).held() + times_stored(old feature)
  }

  claim @limits == old @limits
  claim if @problems.is_empty() and (old @skipped).size <= @limits.skipped_types {
    @skipped.size <= @limits.skipped_types and every name: Text {
      (@skipped.get(name) else 0)
        == ((old @skipped).get(name) else 0) + times_skipped(old feature, name)
    }
  }

  for rule in feature.broken { @report(line, rule) }
  match feature.kind else return {
    :gene | :transcript => @add_heading(line, feature)
    :exon | :coding => @add_part(line, feature)
    :skipped => @count_skipped(line, feature.type_name else return)
  }
}

// Counting ends with the first type that's one too many, so no later one is reported.
fn Draft.count_skipped(edit self, line: Int, type_name: Str) {
  if @skipped.size > @limits.skipped_types { return }

  @skipped.get_or_insert(type_name, 0) += 1
  if @skipped.size > @limits.skipped_types { @report(line, :too_many_types) }
}

fn Draft.add_heading(edit self, line: Int, take feature: Feature) {
  Feature { kind, type_name, id: given_id, name, parents, location, .. } = take feature
  id = given_id else return
  if not @ids.add(id) { return @report(line, :duplicate_id) }

  heading = Heading { id, type_name, name, line, location }
  if kind == :gene {
    @genes.push(heading)
  } else if parents is [gene] {
    @transcripts.get_or_insert(gene, []).push(heading)
  } else {
    @strays.push(heading)
  }
}

fn Draft.add_part(edit self, line: Int, feature: Feature) {
  claim @problems == old @problems
  claim if feature.location is not none and (old self).is_readable() {
    @is_readable() and @held() == (old self).held() + feature.parents.size
  }

  is_coding = feature.kind == :coding
  for at, parent in feature.parents {
    invariant if feature.location is not none and (old self).is_readable() {
      @is_readable() and @held() == (old self).held() + at
    }

    edit parts = @parts.get_or_insert(parent, Parts {})
    location = feature.location else {
      parts.unreadable_lines.push(line)
      if is_coding { parts.lacks_coding = true }
      continue
    }

    if is_coding {
      parts.coding.push(CodingSegment { line, location, phase: feature.phase })
    } else {
      parts.exons.push(Exon { line, location })
    }
  }
}

fn Draft.judge(edit self, pause: fn() fails error.Error) -> Verdict {
  claim if succeeds and result is :sound(_, _) { (old @problems).is_empty() }
  claim if succeeds and result is :sound(_, skipped) { skipped == old @skipped }
  claim if succeeds and result is :sound(whole, _) and (old self).is_readable() {
    features_in(whole) == (old self).held()
  }

  @ids = Set()
  var genes = List<Gene>()
  for at, heading in take replace(edit @genes, []) {
    invariant if @problems.is_empty() and (old self).is_readable() {
      @is_readable() and features_in(genes) + @held() + (old @genes).size - at == (old self).held()
    }

    pause()
    if @judge_gene(heading) is some(gene) { genes.push(gene) }
  }

  // Each gene has taken its own transcripts and their parts, so what's left has no gene.
  @report_orphaned_transcripts()
  @judge_strays(pause)
  @report_orphaned_parts()

  if @problems.is_empty() { return :sound(genes, @skipped) }
  problems.put_in_order(edit @problems)
  :faulty(replace(edit @problems, []))
}

fn Draft.report_orphaned_transcripts(edit self) {
  claim identical(@parts, old @parts)
  claim if @problems.is_empty() {
    (old @problems).is_empty() and @strays == old @strays and (old self).held_transcripts() == 0
  }

  orphans = replace(edit @transcripts, Map())
  for _, headings in orphans {
    invariant if @problems.is_empty() {
      (old @problems).is_empty()
        and @strays == old @strays
        and every id, it in orphans { _rest.has(id) or it.is_empty() }
    }

    for heading in headings { @report(heading.line, :unknown_parent) }
    @strays.extend(headings)
  }
}

fn Draft.judge_strays(edit self, pause: fn() fails error.Error) {
  claim if @problems.is_empty() { (old @problems).is_empty() }
  claim if (old @strays).is_empty() { identical(@parts, old @parts) }

  for heading in replace(edit @strays, []) {
    pause()
    @judge_what_is_readable(none, heading, @take_parts(heading.id))
  }
}

fn Draft.report_orphaned_parts(edit self) {
  claim if @problems.is_empty() { (old @problems).is_empty() and (old self).held_parts() == 0 }

  orphans = replace(edit @parts, Map())
  for _, parts in orphans {
    for exon in parts.exons { @report(exon.line, :unknown_parent) }
    for segment in parts.coding { @report(segment.line, :unknown_parent) }
    for line in parts.unreadable_lines { @report(line, :unknown_parent) }
  }
}

fn Draft.take_parts(edit self, transcript: Str) -> Parts {
  @parts.swap_remove(transcript) else Parts {}
}

// Whatever is left out of the result has been reported, here or when its line was read.
fn Draft.judge_gene(edit self, heading: Heading) -> Gene? {
  claim @genes == old @genes
  claim if @problems.is_empty() { (old @problems).is_empty() }
  claim if @problems.is_empty() and (old self).is_readable() and heading.location is not none {
    @is_readable() and result is some(made) and features_of(made) + @held() == (old self).held() + 1
  }

  var gene = heading.location.map(
    location => Gene(heading.id, heading.type_name, heading.name, heading.line, location)
  )
  var size = 0
  transcripts = @transcripts.swap_remove(heading.id) else []
  spec all = transcripts
  for at, transcript in take transcripts {
    invariant if @problems.is_empty()
        and (old self).is_readable()
        and heading.location is not none {
      @is_readable()
        and gene is some(made)
        and features_of(made) + @held() + all.size - at == (old self).held() + 1
    }

    parts = @take_parts(transcript.id)
    size += 1 + parts.size()
    if edit gene is some(whole)
        and transcript.location is some(location)
        and not parts.lacks_coding {
      Parts { exons, coding, .. } = take parts
      Heading { id, type_name, name, line, .. } = transcript
      @problems.append(whole.add(Transcript { id, type_name, name, line, location, exons, coding }))
    } else {
      @judge_what_is_readable(heading.location, transcript, parts)
    }
  }

  if size > @limits.features_per_gene { @report(heading.line, :gene_too_large) }
  gene
}

// Applies the rules that don't depend on a missing or unreadable line, so that the report is as
// full as it can be without blaming a line that may be right.
fn Draft.judge_what_is_readable(
  edit self,
  gene: Location?,
  transcript: Heading,
  take parts: Parts,
) {
  spec direction = gene?.strand else transcript.location?.strand
  spec coding = annotation.in_reading_order((old parts).coding, direction else :plus)
  claim identical(self, Draft { ..old self, problems: @problems })
  claim @problems.size >= (old @problems).size
  claim every problem: Problem {
    @problems.has(problem)
      == ((old @problems).has(problem)
        or (gene is some(location) and annotation.is_misplacement(problem, coding, location))
        or annotation.is_overlap(problem, coding)
        or (direction is not none
          and not (old parts).lacks_coding
          and annotation.is_frame_error(problem, transcript.line, coding)))
  }

  if gene is some(location) {
    @problems.append(annotation.misplaced(parts.coding, location))
  }

  known_strand = gene?.strand else transcript.location?.strand
  strand = known_strand else :plus  // Segments overlap in either direction or in neither.
  annotation.sort_for_reading(edit parts.coding, strand)
  @problems.append(annotation.overlapping(parts.coding, strand))
  if known_strand is not none and not parts.lacks_coding {
    @problems.append(annotation.out_of_frame(transcript.line, parts.coding))
  }
}
