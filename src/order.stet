// An order, and its items. Each item is a sign to make or an old one to remove.
import ./names { Name }
import ./sign { Sign }

pub data Order { title: Name }

// `removes` is the id of the standing sign that's to come down, and `sign` is then a copy of it.
pub data Item { sign: Sign, removes: Text? = none, revision: Int = 1 }

pub fn Item.correct(edit self, sign: Sign) {
  if sign == @sign { return }
  @sign = sign
  @revision += 1
}
