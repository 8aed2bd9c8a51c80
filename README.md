# Which Version They Really Saw

`exposure` rebuilds what customers saw in an app experiment, from assignments, downloaded settings,
launches and screen views.
