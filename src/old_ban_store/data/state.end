
712300135 17616 30 2 4997
