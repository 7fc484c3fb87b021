// How a laboratory is shown, to itself and to the curator.
import json { Json }
import /src/state { Lab }

pub data LabReply is Json { id: Text, lab: Text, contact: Text, is_member: Bool }

pub fn LabReply.new(id: Str, take lab: Lab, is_member: Bool) -> LabReply {
  LabReply { id, lab: lab.name, contact: lab.contact, is_member }
}
