// The changes of style that would let an edit through, when a layer can't hold it.
import ./document { Document, Refusal }
import ./opening { Opening }
import ./patch { Splice }
import ./quoting { Style }
import ./spelling

pub data Switch { depth: Size, style: Style }

// `outcome` is the document with the styles switched and the edit made.
pub data Offer { switches: List<Switch>, outcome: Frozen<Document> }

// The outcome has the edit and the styles that are listed, and no other change.
pub spec fn Offer.is_for(self, current: Document, splice: Splice) -> Bool {
  splice.span.start <= splice.span.end <= current.text().size
    and @outcome.value.text() == patch.spliced(current.text(), splice)
    and @outcome.value.path() == switched_path(current.path(), @switches)
    and keeps_other_styles(current.path(), @switches, @outcome.value.path())
    and leads_to(current, @switches, splice, @outcome.value.file)
}

pub spec fn switched_path(path: [Opening], switches: [Switch]) -> [Opening] {
  decreases switches.size

  first = switches.first() else return path
  switched_path(document.with_style(path, first.depth, first.style), switches[1..])
}

// No string moves or takes a style that its reader lacks, and one that isn't listed keeps its own.
spec fn keeps_other_styles(before: [Opening], switches: [Switch], after: [Opening]) -> Bool {
  after.size == before.size and every i, opening in before {
    after[i].at == opening.at
      and (after[i].style == opening.style or opening.may_become(after[i].style))
      and (after[i].style == opening.style or any switch in switches { switch.depth == i + 1 })
  }
}

// `file` comes from making each switch in turn and then the edit, which all keep other spellings.
spec fn leads_to(current: Document, switches: [Switch], splice: Splice, file: [Char]) -> Bool {
  decreases switches.size

  first =
    switches.first() else return spelling.is_rewritten(current, current.layers.size, [splice], file)

  any switched: Document {
    spelling.is_restyled(current, first.depth, first.style, switched.file)
      and switched.path() == document.with_style(current.path(), first.depth, first.style)
      and leads_to(switched, switches[1..], splice, file)
  }
}

// Returns every way to make an edit. If it needs no switch, that's a single offer with none.
pub fn for_edit(current: Document, splice: Splice) -> List<Offer> {
  require splice.span.start <= splice.span.end <= current.text().size
  claim every offer in result { offer.is_for(current, splice) }
  claim every offer in result { offer.outcome.value.expansions() == current.expansions() }
  claim every offer in result { offer.outcome.value.reserved() == current.reserved() }

  outcome = current.edited(splice) catch refusal {
    var found = List<Offer>()
    for switch in remedies(current, refusal) {
      // A switch is refused if it would alter an expansion, or run into the next string.
      switched = current.restyled(switch.depth, switch.style) catch _ { continue }
      for offer in for_edit(switched, splice) {
        // If this layer has to change again, its last style has an offer of its own.
        if offer.switches.any(later => later.depth == switch.depth) { continue }
        found.push(Offer { ..offer, switches: [switch] + offer.switches })
      }
    }

    return found
  }

  [Offer { switches: [], outcome: Frozen.of(outcome) }]
}

// Returns why an edit has no offers: the refusal that's left once the styles have been switched.
pub fn obstacle(current: Document, splice: Splice, refusal: Refusal) -> Refusal {
  for switch in remedies(current, refusal) {
    switched = current.restyled(switch.depth, switch.style) catch _ { continue }
    _ = switched.edited(splice) catch next { return obstacle(switched, splice, next) }
  }

  refusal
}

// Returns the switches that could get past a refusal.
fn remedies(current: Document, refusal: Refusal) -> List<Switch> {
  (depth, char): (Size, Char?) = match refusal {
    :cannot_hold(layer, refused) => (layer, refused)
    :misfit(layer, _) => (layer, none)
    else => return []
  }

  alternatives(current.layers[depth - 1].opening, char).map(style => Switch { depth, style })
}

// JSON comes last, since it has the most escapes.
fn alternatives(current: Opening, char: Char?) -> List<Style> {
  claim every style: Style {
    result.has(style) == (current.may_become(style) and can_hold(style, char))
  }

  in_order = Style.all.filter(style => style != :json) + [:json]
  in_order.filter(style => current.may_become(style) and can_hold(style, char))
}

fn can_hold(style: Style, char: Char?) -> Bool { style.can_hold(char else return true) }
