// Lemmas for `every_timeline_keeps_them`.
part of promises

proof fn line_keeps_them(
  scenes: [Scene],
  footage: Footage,
  from: Int,
  to: Int,
  line: Line,
  is_first: Bool,
) {
  require timeline.is_timeline(scenes, footage) and 0 <= from <= to <= scenes.size
  require moves.spells_line(footage.demo[from..to], line, is_first)

  claim are_kept_for(scenes, from, line, is_first, footage.fleeting)

  match line.action {
    :run(text) => typing_keeps_them(scenes, footage, from + 2, to, line, text)
    :answer(text) => typing_keeps_them(scenes, footage, from + 1, to, line, text)
    :press(_) | :await(_, _) => {}
  }
}

proof fn typing_keeps_them(
  scenes: [Scene],
  footage: Footage,
  from: Int,
  to: Int,
  line: Line,
  text: Str,
) {
  require timeline.is_timeline(scenes, footage) and 0 <= from < to <= scenes.size
  require moves.is_typing(footage.demo[from..to], line, text)

  claim is_typed_within_limits(scenes, from, text, line)

  delays_add_up(scenes, footage, from, to)
}

spec fn is_key(act: moves.Act) -> Bool { act is :shell_key(_) | :shell_enter | :key(_) | :enter(_) }

proof fn delays_add_up(scenes: [Scene], footage: Footage, from: Int, to: Int) {
  require timeline.is_timeline(scenes, footage) and 0 <= from < to <= scenes.size
  require every i in from..to { is_key(footage.demo[i].act) }

  claim footage.demo[from..to].sum(key => key.span.shortest)
    <= scenes[to - 1].end - scenes[from].start
    <= footage.demo[from..to].sum(key => key.span.longest)

  if from + 1 < to { delays_add_up(scenes, footage, from, to - 1) }
}
