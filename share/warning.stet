// Begins the code of a refusal that's only a warning. To go on, make the same call again with that
// whole code as `warned`.
pub const code_prefix = "takes-off-"
