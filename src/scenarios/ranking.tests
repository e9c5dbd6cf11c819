// Which of two contradictory requests wins.
import server/scenarios { run_command }
import ../commands { two_slabs, with_tool }

test "a forced request can be late or overruled, and is always quoted with the word"
    with scenarios {
  events = """
    slab C 9
    ann: force batch A B
    ann: force put B before C
    ann: force put C before B
    mill: start
    ann: force put C before A
    """
  with_tool(() => {
    expect run_command("", input: two_slabs + events).stdout.contains("""
      Edits that came too late:
        ann #4 (force put C before A): the mill had already started A
      Edits dropped for other reasons:
        ann #1 (force batch A B): overruled by ann #3 (force put C before B)
        ann #2 (force put B before C): overruled by ann #3 (force put C before B)
      Edits kept:
        ann #3 (force put C before B)
      """)
  })
}
