// The folder in which parcels wait, and the names of the files in it.

pub type Spool { top: Path }

pub fn Spool.at(top: Path) -> Spool { Spool { top } }

pub fn Spool.journal(self) -> Path { "{@top}/journal" }
