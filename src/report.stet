// Describes a plan for people: its queue, its width violations and what became of each edit.
import unicode
import ./facts { Edit, EditId, Reason, Request }
import ./plan { Plan, Verdict }
import ./plant { Finding, Plant, Slab }
import ./salvage { Outcome }

pub fn describe(site: Plant, node_names: [Text], merged: Plan) -> Text {
  verdicts = merged.verdicts()
  writer = Writer {
    site,
    node_names,
    merged,
    queued: Set.of(merged.queue),
    edits: Map.of(verdicts, verdict => (verdict.change.id, verdict.change)),
  }

  violations = site.find_violations(merged.queue).map(found => writer.finding(found))

  var text = section("Queue", writer.queue_lines()) + section("Width violations", violations)
  for heading in Heading.all {
    listed = verdicts.filter(verdict => heading_for(verdict.outcome) == heading)
    text.add(section(heading.title, listed.map(verdict => writer.verdict(verdict))))
  }

  text
}

table Heading | title: Str {
  late        | "Edits that came too late"
  dropped     | "Edits dropped for other reasons"
  kept        | "Edits kept"
}

fn heading_for(outcome: Outcome) -> Heading {
  match outcome {
    :dropped(:too_late(_)) | :salvaged(:too_late(_)) => :late
    :dropped(_) => :dropped
    :kept | :salvaged(_) => :kept
  }
}

fn section(title: Str, lines: [Text]) -> Text {
  if lines.is_empty() { return "{title}: none\n" }
  "{title}:\n" + lines.map(line => "  {line}\n").join("")
}

type Writer {
  site: read Plant,
  node_names: [Text],
  merged: read Plan,
  queued: Set<Slab>,
  edits: Map<EditId, Edit>,
}

fn Writer.queue_lines(self) -> List<Text> {
  var rows = List<List<Text>>()
  for at, slab in @merged.queue {
    var row: List<Text> = ["{at + 1}", @name(slab), "{@site.slabs[slab].width} mm"]
    if at < @merged.started_count { row.push("started") }
    rows.push(row)
  }

  unicode.format_table(rows, [:right, :left, :right]).lines().map(line => Text(line))
}

fn Writer.finding(self, found: Finding) -> Text {
  from = @name(found.violation.from)
  to = @name(found.violation.to)
  (verb, amount) = @excess(found.change)
  note = if found.position < @merged.started_count { " (both have started)" } else { "" }
  "{from} to {to} {verb}s {amount}{note}"
}

fn Writer.excess(self, change: Int) -> (Text, Text) {
  if change > 0 {
    return ("widen", "by {change} mm, and the limit is {@site.limits.widen}")
  }

  ("narrow", "by {-change} mm, and the limit is {@site.limits.narrow}")
}

fn Writer.verdict(self, verdict: Verdict) -> Text {
  label = @label(verdict.change.id)
  request = verdict.change.request
  match verdict.outcome {
    :kept => label
    :dropped(reason) => "{label}: {@reason(reason, request)}"
    :salvaged(reason) => "{label}: {@reason(reason, request)}, but the rest stay together"
  }
}

fn Writer.reason(self, reason: Reason, request: Request) -> Text {
  match (reason, request) {
    (:too_late(slab), :together(_)) =>
      "the mill had already split the batch after starting {@name(slab)}"
    (:too_late(slab), _) => "the mill had already started {@name(slab)}"
    (:canceled(_), :together(batch)) => {
      gone = batch.filter(slab => not @queued.has(slab))
      "{@names(gone, ", ")} {if gone.size == 1 { "is" } else { "are" }} canceled"
    }
    (:canceled(slab), _) => "{@name(slab)} is canceled"
    (:overruled(rivals), _) => "overruled by " + rivals.map(id => @label(id)).join(" with ")
    (:withdrawn(by), _) => "withdrawn by {@label(by)}"
    (:too_steep(violation), _) => {
      (verb, amount) = @excess(@site.slabs[violation.to].width - @site.slabs[violation.from].width)
      "{@name(violation.from)} to {@name(violation.to)} would {verb} {amount}"
    }
  }
}

fn Writer.label(self, id: EditId) -> Text {
  request = match @edits[id].request {
    :before(first, second) => "put {@name(first)} before {@name(second)}"
    :together(batch) => "batch {@names(batch, " ")}"
    :cancel(slab) => "cancel {@name(slab)}"
    :withdraw(number) => "withdraw {number}"
  }

  force = if @edits[id].is_forced { "force " } else { "" }
  "{@node_names[id.author]} #{id.number} ({force}{request})"
}

fn Writer.name(self, slab: Slab) -> Str { @site.slabs[slab].name }

fn Writer.names(self, slabs: [Slab], separator: Str) -> Text {
  slabs.map(slab => @name(slab)).join(separator)
}
