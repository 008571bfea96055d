// Journals that earlier releases wrote. They have to go on opening, so keep them byte for byte.

// "b" is on 1.0, and "a" has been told to install 2.0.
pub const journal_with_a_installing = `f57f7eb5 {"rollouts":{"P400":{"version":"2.0","credit":0}},"terminals":{"b":{"model":"P400","shop":"airport","version":"1.0","is_installing":false,"has_slot":false,"trials":{},"earlier_versions":[]},"a":{"model":"P400","shop":"airport","version":"1.0","given_version":"2.0","is_installing":true,"has_slot":false,"trials":{"P400":{"stage":"installing","tries":1}},"install_time":900000,"earlier_versions":[]}}}`

// "b" is on 1.0, and so is "a" after its first try.
pub const journal_with_a_to_retry = `2833f752 {"rollouts":{"P400":{"version":"2.0","credit":0}},"terminals":{"b":{"model":"P400","shop":"airport","version":"1.0","is_installing":false,"has_slot":false,"trials":{},"earlier_versions":[]},"a":{"model":"P400","shop":"airport","version":"1.0","given_version":"2.0","is_installing":false,"has_slot":false,"trials":{"P400":{"stage":"installing","tries":1}},"earlier_versions":[]}}}`

// "b" is on 1.0, and "a" has passed on 2.0.
pub const journal_with_a_passed = `1e28db7f {"rollouts":{"P400":{"version":"2.0","credit":1}},"terminals":{"b":{"model":"P400","shop":"airport","version":"1.0","is_installing":false,"has_slot":false,"trials":{},"earlier_versions":[]},"a":{"model":"P400","shop":"airport","version":"2.0","given_version":"2.0","is_installing":false,"has_slot":false,"trials":{"P400":{"stage":"passed","tries":1}},"earlier_versions":[]}}}`

// "b" is on 1.0, and "a" has failed on 2.0.
pub const journal_with_a_failed = `56a0e1d2 {"rollouts":{"P400":{"version":"2.0","credit":0}},"terminals":{"b":{"model":"P400","shop":"airport","version":"1.0","is_installing":false,"has_slot":false,"trials":{},"earlier_versions":[]},"a":{"model":"P400","shop":"airport","version":"2.0","given_version":"2.0","is_installing":false,"has_slot":false,"trials":{"P400":{"stage":{"failed":"unhealthy"},"tries":1}},"earlier_versions":[]}}}`

// "c" is on 1.0. "b" failed on 2.0, and "a" passed during the halt.
pub const journal_with_a_late_pass = `e5dc647a {"rollouts":{"P400":{"version":"2.0","credit":0}},"terminals":{"c":{"model":"P400","shop":"open","version":"1.0","is_installing":false,"has_slot":false,"trials":{},"earlier_versions":[],"is_forgotten":false},"a":{"model":"P400","shop":"open","version":"2.0","given_version":"2.0","is_installing":false,"has_slot":false,"trials":{"P400":{"stage":"passed","tries":1}},"earlier_versions":[],"is_forgotten":false},"b":{"model":"P400","shop":"open","version":"2.0","given_version":"2.0","is_installing":false,"has_slot":false,"trials":{"P400":{"stage":{"failed":"unhealthy"},"tries":1}},"earlier_versions":[],"is_forgotten":false}}}`

// "b" is on 1.0. "a", "c" and "d" passed on 2.0, and were retired.
pub const journal_with_passes_retired = `fcfe0bac {"rollouts":{"P400":{"version":"2.0","credit":3}},"terminals":{"b":{"model":"P400","shop":"open","version":"1.0","is_installing":false,"has_slot":false,"trials":{},"earlier_versions":[],"is_forgotten":false},"a":{"model":"P400","shop":"open","version":"2.0","is_installing":false,"has_slot":false,"trials":{"P400":{"stage":{"withdrawn":true},"tries":1}},"earlier_versions":[],"is_forgotten":true},"c":{"model":"P400","shop":"open","version":"2.0","is_installing":false,"has_slot":false,"trials":{"P400":{"stage":{"withdrawn":true},"tries":1}},"earlier_versions":[],"is_forgotten":true},"d":{"model":"P400","shop":"open","version":"2.0","is_installing":false,"has_slot":false,"trials":{"P400":{"stage":{"withdrawn":true},"tries":1}},"earlier_versions":[],"is_forgotten":true}}}`

// "b" is on 1.0. "a" passed on 2.0, and was retired by a release that kept its `given_version`.
pub const journal_with_a_retired = `048da364 {"rollouts":{"P400":{"version":"2.0","credit":1}},"terminals":{"b":{"model":"P400","shop":"open","version":"1.0","is_installing":false,"has_slot":false,"trials":{},"earlier_versions":[],"is_forgotten":false},"a":{"model":"P400","shop":"open","version":"2.0","given_version":"2.0","is_installing":false,"has_slot":false,"trials":{"P400":{"stage":{"withdrawn":true},"tries":1}},"earlier_versions":[],"is_forgotten":true}}}`

// "x" and "y" each hold a slot to download 2.0.
pub const journal_with_two_slots = `650d8dc7 {"rollouts":{"P400":{"version":"2.0","credit":0}},"terminals":{"x":{"model":"P400","shop":"open","version":"1.0","is_installing":false,"has_slot":true,"trials":{},"download_time":1800000,"download_version":"2.0","earlier_versions":[],"is_forgotten":false},"y":{"model":"P400","shop":"open","version":"1.0","is_installing":false,"has_slot":true,"trials":{},"download_time":1800000,"download_version":"2.0","earlier_versions":[],"is_forgotten":false}}}`
