// Shares of a group of customers.

pub data Share { part: Size, whole: Size } where part <= whole
