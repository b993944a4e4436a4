// Draws the pieces of a sleeve, with each upper ribbon casting a shadow on the lower one.
import ../picture/cast { Member }
import ../picture/point { line_through, strip_between }
import ../picture/sleeve { Piece }

// All of one ribbon's pieces in a layer are drawn together, as these two paths.
data Outline { key member: Member, cloth: Text, edges: Text }

pub view Weave(pieces: [Piece]) {
  live lower = outlines(pieces, false)
  live upper = outlines(pieces, true)

  <g class="weave">
    <Layer class="lower" outlines={@lower}/>
    <path class="shadow" d={@upper.map(outline => outline.edges).join("")}/>
    <Layer class="upper" outlines={@upper}/>
  </g>
}

view Layer(outlines: [Outline], ...g) {
  <g ...>
    for outline in outlines {
      member = outline.member
      <path
        class="cloth"
        data-name={member.title}
        d={outline.cloth}
        fill={member.color}
        stroke={member.color}
      />
      <path class="edges" d={outline.edges} stroke={member.shade}/>
    }
  </g>
}

fn outlines(pieces: [Piece], is_over: Bool) -> List<Outline> {
  var found = Map<Member, Outline>()
  for piece in pieces {
    if piece.is_over != is_over { continue }
    member = cast.member(piece.ribbon)
    edit outline = found.get_or_insert(member, Outline { member, cloth: "", edges: "" })
    outline.cloth.add(strip_between(piece.left, piece.right))
    outline.edges.add(line_through(piece.left) + line_through(piece.right))
  }

  found.values()
}
