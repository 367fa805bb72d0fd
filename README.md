# shipstream

A simulator that lets passengers watching the same show minutes apart share one satellite stream.

## The schedule

    show NAME LENGTH
    TIME VIEWER start SHOW [POSITION]
    TIME VIEWER pause
    TIME VIEWER resume
    TIME VIEWER seek POSITION
    TIME VIEWER leave

Times, lengths and positions are whole seconds, written as `90`, `1:30` or `1:01:30`. A name is one word, and `#` starts a comment. Declare a show above the lines that use it. Events can be in any order, and those with the same time happen in the order of their lines.
