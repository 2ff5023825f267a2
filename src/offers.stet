// The changes of style that would let an edit through, when a layer can't hold one of its
// characters.
import ./document { Document }
import ./patch { Splice }
import ./quoting { Style }

pub data Switch { depth: Size, style: Style }

// `outcome` is the document with the styles switched and the edit made.
pub data Offer { switches: List<Switch>, outcome: Frozen<Document> }

// Returns every way to make an edit. If it needs no switch, that's a single offer with none.
pub fn for_edit(current: Document, splice: Splice) -> List<Offer> {
  require splice.span.start <= splice.span.end <= current.text().size
  claim every offer in result {
    offer.outcome.value.text() == patch.spliced(current.text(), splice)
  }

  claim every offer in result { offer.outcome.value.expansions() == current.expansions() }

  outcome = current.edited(splice) catch refusal {
    :cannot_hold(depth, char) = refusal else return []

    var found = List<Offer>()
    for style in alternatives(current.layers[depth - 1].opening.style, char) {
      // A switch is refused if it would alter an expansion, or run into the next string.
      switched = current.restyled(depth, style) catch _ { continue }
      for offer in for_edit(switched, splice) {
        found.push(Offer { ..offer, switches: [Switch { depth, style }] + offer.switches })
      }
    }

    return found
  }

  [Offer { switches: [], outcome: Frozen.of(outcome) }]
}

fn alternatives(current: Style, char: Char) -> List<Style> {
  claim every style in result { style.family == current.family and style.can_hold(char) }

  Style.all.filter(style => style.family == current.family and style.can_hold(char))
}
