{
  "policy": { "nightly_capacity": 6000, "fade_percent": 20, "reward_percent": 50, "repay_days": 5 },
  "shows": [
    { "name": "aurora", "share": 2, "departments": [
      { "name": "lighting", "share": 1, "people": [
        { "name": "ann", "share": 1 }, { "name": "bo", "share": 1 } ] },
      { "name": "fx", "share": 1, "people": [
        { "name": "ann", "share": 1 }, { "name": "cy", "share": 3 } ] } ] },
    { "name": "brine", "share": 1, "departments": [
      { "name": "comp", "share": 1, "people": [
        { "name": "dee", "share": 1 }, { "name": "eli", "share": 1 } ] } ] }
  ]
}
