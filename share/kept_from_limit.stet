// The most people whom one request can be kept from.
pub const max_kept_from = 5
