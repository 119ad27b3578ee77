// The wording of a template that the lead has written, apart from any replies.

// A field that `brings_space` has one before its value, unless that's empty.
pub type Bit = fixed(Text) | field(tag: Text, brings_space: Bool)

// One paragraph. If it's optional, `section` is its tag.
pub data Block { bits: List<Bit>, section: Text? = none }

pub data Pattern { blocks: List<Block> }

// These list each tag once, from the top.
pub fn Pattern.field_tags(self) -> List<Text> {
  var tags = Set<Text>()
  for block in @blocks {
    for bit in block.bits {
      if bit is :field(tag, _) { tags.add(tag) }
    }
  }

  tags.keys()
}

pub fn Pattern.section_tags(self) -> List<Text> {
  Set.of(@blocks.filter_map(block => copy block.section)).keys()
}
