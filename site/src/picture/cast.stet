// The dancers' names and colors. They alternate between the warm ring and the cool one.
import ../rules/green { Dancer }

pub table Member | title: Str | color_name: Str | color: Literal | shade: Literal | skin: Literal
    | hair: Literal {
  poppy    | "Poppy"    | "Red"        | "#e23b34" | "#a82220" | "#f3c9a5" | "#5b3320"
  iris     | "Iris"     | "Blue"       | "#2f5fc4" | "#1e3f8c" | "#8d5a3b" | "#241712"
  primrose | "Primrose" | "Yellow"     | "#ffd23f" | "#cf9a12" | "#d9a273" | "#33211a"
  brook    | "Brook"    | "Teal"       | "#12979c" | "#0a666c" | "#f7d7bd" | "#c46a2b"
  rose     | "Rose"     | "Pink"       | "#f78fb3" | "#c95784" | "#6e452d" | "#1d1411"
  violet   | "Violet"   | "Purple"     | "#7448b8" | "#4d2b85" | "#efc29b" | "#e0b354"
  amber    | "Amber"    | "Orange"     | "#f58a1f" | "#bb5c0c" | "#b97c52" | "#2b1a14"
  sky      | "Sky"      | "Light blue" | "#62b6ee" | "#3380bb" | "#f3c9a5" | "#7a4a2a"
  daisy    | "Daisy"    | "Cream"      | "#fff1cf" | "#cfb784" | "#8d5a3b" | "#2b1a14"
  ivy      | "Ivy"      | "Green"      | "#1c7a4d" | "#0f5032" | "#f7d7bd" | "#a8a29a"
  ruby     | "Ruby"     | "Crimson"    | "#c71f63" | "#8c1043" | "#d9a273" | "#4a2a1a"
  sloe     | "Sloe"     | "Navy"       | "#37418c" | "#21285e" | "#efc29b" | "#8c3f1f"
  coral    | "Coral"    | "Coral"      | "#ff8468" | "#cc5139" | "#f7d7bd" | "#e0b354"
  sage     | "Sage"     | "Mint"       | "#8fd9bd" | "#55a387" | "#6e452d" | "#1d1411"
  saffron  | "Saffron"  | "Gold"       | "#e0a511" | "#a37205" | "#efc29b" | "#241712"
  heather  | "Heather"  | "Lilac"      | "#b39ae8" | "#7f63bb" | "#b97c52" | "#5b3320"
}

pub fn member(dancer: Dancer) -> Member { Member.all[dancer] }
