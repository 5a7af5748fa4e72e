// What the respondent added about one name, in the form in which it's saved. The rules work with a
// Reply, and this file turns each into the other.
import json { Json }
import ./coding { Reply }

// This is a Reply without a choice's offer, which trials at first didn't save.
pub type SavedReply = means(Text) | unsure | none_of(List<Text>)
pub SavedReply is Json

// `is_confirmed` says that the name is spoken at home though nobody else speaks it there. If the
// reply is a choice, `offered` has the rest of it.
pub data Note { reply: SavedReply? = none, is_confirmed: Bool = false, offered: List<Text>? = none }

pub fn Note.of(reply: Reply) -> Note {
  // Nothing of a reply is lost by saving it.
  claim result.whole_reply() == reply and not result.is_older_choice()

  match reply {
    :means(id, offered) => Note { reply: :means(id), offered }
    :unsure => Note { reply: :unsure }
    :none_of(offered) => Note { reply: :none_of(offered) }
  }
}

// An older choice comes back with nothing on offer. older_replies.stet makes up for that.
pub fn Note.whole_reply(self) -> Reply? {
  claim match result {
    none => @reply is none
    some(:means(id, offered)) => @reply == some(:means(id)) and offered == (@offered else [])
    some(:unsure) => @reply is some(:unsure)
    some(:none_of(offered)) => @reply == some(:none_of(offered))
  }

  match try @reply {
    :means(id) => :means(id, @offered else [])
    :unsure => :unsure
    :none_of(offered) => :none_of(offered)
  }
}

pub fn Note.is_older_choice(self) -> Bool { @reply is some(:means(_)) and @offered is none }
