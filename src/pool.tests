test "a full pool refuses a chunk until another is taken out" {
  var pool = Pool(2, 2), ann = Chain(0), bo = Chain(1), out = [u8(0); 2]
  expect pool.push(edit ann, "a1")
  expect pool.push(edit bo, "b1")
  expect not pool.push(edit bo, "b2")

  pool.pop(edit ann, edit out)
  expect out == "a1".bytes
  expect pool.push(edit bo, "b3")
  for expected in ["b1", "b3"] {
    pool.pop(edit bo, edit out)
    expect out == expected.bytes
  }
}

type Owner = Int where 0 <= it < 3
type Step = push(Owner) | pop(Owner)
type Capacity = Int where 0 <= it <= 6

test "chains that share a pool behave like separate lists" (capacity: Capacity, steps: List<Step>) {
  var pool = Pool(capacity, 4), chains = List.filled_by(3, id => Chain(id))
  var model = List.filled(3, List<u32>()), out = [u8(0); 4]
  for number, step in steps {
    match step {
      :push(owner) => {
        has_room = model.sum(list => list.size) < capacity
        expect pool.push(edit chains[owner], u32(number).le_bytes()) == has_room
        if has_room { model[owner].push(u32(number)) }
      }
      :pop(owner) => if not model[owner].is_empty() {
        pool.pop(edit chains[owner], edit out)
        expect out.load_le32(0) == model[owner].remove(0)
      }
    }

    expect chains.map(chain => Int(chain.size)) == model.map(list => list.size)
  }
}
