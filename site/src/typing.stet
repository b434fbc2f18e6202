// What's been typed for the selected circle, and the reply to it.

pub data Reply { text: Text, is_good: Bool }

pub var draft = ""
pub var reply: Reply? = none

pub fn set_draft(text: Str) {
  @draft = text
  @reply = none
}

pub fn clear() { set_draft("") }

pub fn show_reply(text: Str, is_good: Bool) { @reply = Reply { text, is_good } }
