part of state

// A new store starts out as the proof of the rule about consent supposes.
pub proof fn new_state_follows_consent() { claim State {}.meters_follow_consent() }
