// A line of the report, once it has been classified.
import ./marks { Kind }
import ./printout { PrintedLine }
import ./room_names { RoomName }
import ./subtotals { Subtotal }

pub data Line { printed: PrintedLine, content: Content }

pub type Content =
  | blank
  | page
  | room(RoomName)
  | animal(List<Text>)  // a cell for each column
  | note(Text)
  | hold(Text)
  | subtotal(Subtotal)
  | total(Int)
  | unclassified(Doubt)

pub table Doubt | message: Str {
  no_fit        | "fits none of the samples"
  ambiguous     | "fits samples of more than one kind"
  damaged       | "has characters that can't be read"
  no_value      | "lacks its room name or its count"
}

pub table kind_of(content: Content) -> Kind? {
  :page                      => :page
  :room(_)                   => :room
  :animal(_)                 => :animal
  :note(_)                   => :note
  :hold(_)                   => :hold
  :subtotal(_)               => :subtotal
  :total(_)                  => :total
  :blank or :unclassified(_) => none
}

// What goes in the line's margin, so that a classified report is also a sheet of marks.
pub fn Line.mark(self) -> Text {
  if @is_unclassified() { "?" } else { kind_of(@content)?.name else "" }
}

pub fn Line.is_unclassified(self) -> Bool { @content is :unclassified(_) }
pub fn Line.is_animal(self) -> Bool { @content is :animal(_) }
pub fn Line.is_page_break(self) -> Bool { @content is :page or @printed.is_form_feed }
