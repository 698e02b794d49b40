// A first choice and two backups.
pub const max_choices = 3
