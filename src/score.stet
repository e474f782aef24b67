// How much help the player has had with a deal, which its win reports.

pub data Score { checks: Int = 0, suppositions: Int = 0, hints: Int = 0 }
