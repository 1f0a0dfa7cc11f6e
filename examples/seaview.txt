Hotel Seaview: 2 stars with 18 points on 2027-01-07

Points
  Dining      5   breakfast
  Swimming    10  outdoor pool
  Television  3   tv in 50% of rooms

Room coverage
  bathroom  41 of 41 rooms (100%)
  tv        30 of 41 rooms (73.17%)
  safe      0 of 41 rooms (0%)
  kettle    0 of 41 rooms (0%)
  minibar   0 of 41 rooms (0%)

Not counted
  restaurant              it's closed for too much of the hotel's season
  lift                    its evidence has expired, or is dated in the future
  world-class views       the scheme doesn't know it
  safe in 8 Double rooms  its evidence is weaker than the scheme asks

Missing for 3 stars
  lift    mandatory
  safe    mandatory in 21 rooms (50%), and counts in 0
  points  17 more

Plan for 3 stars, at 14,939.50
  9,000.00  extend restaurant to cover apr-oct
  3,160.00  install tv in 11 Single rooms, with evidence by photo
    735.00  install kettle in 30 Double rooms, with evidence by photo
    269.50  install kettle in 11 Single rooms, with evidence by photo
  1,045.00  install safe in 11 Single rooms, with evidence by document
    240.00  install safe in 2 Double rooms, with evidence by document
     40.00  verify safe in the Double rooms by document, after installing it
    450.00  verify lift by inspection
  This earns 3 stars until 2027-09-30, after which evidence has to be renewed.
