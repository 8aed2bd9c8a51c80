bob
test user
