// Why a log or a list of accounts was refused. Its lines are counted from 1.
pub data InvalidLine { line: Int, reason: Text }
