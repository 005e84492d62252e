[
  {"name": "Matching pairs", "variants": [
    {"title": "Balanced brackets", "skills": ["Data structures"], "difficulty": 2, "minutes": 15,
     "wording": "Given a string of (), [] and {}, say whether every bracket is closed in the right order. Then report the position of the first mistake."},
    {"title": "Unclosed tags", "skills": ["Data structures"], "difficulty": 2, "minutes": 15,
     "wording": "Given a list of opening and closing HTML tags, find the first one that is never closed. How would you treat a tag such as <br>?"}
  ]},
  {"name": "Pair sums", "variants": [
    {"title": "Spend the gift card", "skills": ["Algorithms", "Data structures"], "difficulty": 2, "minutes": 20,
     "wording": "Given a list of prices and a gift card's balance, find two items that spend it exactly. Can you do it in one pass?"},
    {"title": "Two films for a flight", "skills": ["Algorithms", "Data structures"], "difficulty": 3, "minutes": 20,
     "wording": "Given the lengths of the films on board and of the flight, choose two different films that leave the least time over."}
  ]},
  {"name": "Binary search", "variants": [
    {"title": "First bad build", "skills": ["Algorithms"], "difficulty": 2, "minutes": 15,
     "wording": "Builds 1 to n were good until one broke, and every later one is bad. Testing a build takes an hour. Find the first bad one in as few tests as you can."},
    {"title": "Log line at a time", "skills": ["Algorithms"], "difficulty": 3, "minutes": 20,
     "wording": "A 40 GB log is sorted by time. Find the first line at or after a given moment without reading the whole file."}
  ]},
  {"name": "Off by one", "variants": [
    {"title": "The missing last page", "skills": ["Debugging"], "difficulty": 2, "minutes": 15,
     "wording": "A list of 101 results shows only ten pages of ten. The page count is total / size. Explain the bug, fix it, and name the tests that you would add."},
    {"title": "A night too many", "skills": ["Debugging"], "difficulty": 2, "minutes": 15,
     "wording": "A hotel bills a stay from the 3rd to the 5th as three nights. Where would you look, and which dates would you test once it's fixed?"}
  ]},
  {"name": "Anti-joins", "variants": [
    {"title": "Customers with no orders", "skills": ["SQL"], "difficulty": 2, "minutes": 15,
     "wording": "Given customers(id, name) and orders(id, customer_id), list the customers who have never ordered. Write it two ways."},
    {"title": "Books never borrowed", "skills": ["SQL"], "difficulty": 2, "minutes": 15,
     "wording": "Given books(id, title) and loans(book_id, lent_on), list the books that nobody has borrowed this year."}
  ]},
  {"name": "Inflated totals", "variants": [
    {"title": "Revenue counted twice", "skills": ["SQL", "Debugging"], "difficulty": 3, "minutes": 20,
     "wording": "A report joins orders to shipments and sums orders.total. Finance says that it's 30% too high. Find out why, and correct the query."}
  ]},
  {"name": "Lost updates", "variants": [
    {"title": "The shrinking view count", "skills": ["Concurrency", "Debugging"], "difficulty": 3, "minutes": 20,
     "wording": "Two threads each add 1 to a shared counter a million times, and it ends below two million. Show an interleaving that loses an update, and fix it."}
  ]},
  {"name": "Small services", "variants": [
    {"title": "A paste bin", "skills": ["System design"], "difficulty": 3, "minutes": 25,
     "wording": "Design a service where a person pastes text and gets a link to share. Cover the API, the storage, and how pastes expire."},
    {"title": "A link shortener", "skills": ["System design"], "difficulty": 3, "minutes": 25,
     "wording": "Design a link shortener for one company. How are the codes made, and what happens when someone follows one?"}
  ]},
  {"name": "Background work", "variants": [
    {"title": "Slow sign-up emails", "skills": ["System design", "Concurrency"], "difficulty": 3, "minutes": 20,
     "wording": "Signing up takes four seconds because it waits for a welcome email. Move the sending out of the request. What if two workers pick up the same email?"}
  ]},
  {"name": "Interval merging", "variants": [
    {"title": "Merge busy times", "skills": ["Algorithms"], "difficulty": 4, "minutes": 20,
     "wording": "Given everyone's meetings as start and end times, in no order, return the stretches when at least one person is busy."},
    {"title": "Total downtime", "skills": ["Algorithms"], "difficulty": 5, "minutes": 20,
     "wording": "Several monitors report outages, which may overlap. Work out how long the service was down in all, and its longest single outage."},
    {"title": "Meeting rooms needed", "skills": ["Algorithms", "Data structures"], "difficulty": 6, "minutes": 25,
     "wording": "Given a day's meetings, find the fewest rooms that can hold them, and assign each meeting to a room."}
  ]},
  {"name": "Cache eviction", "variants": [
    {"title": "LRU cache", "skills": ["Data structures"], "difficulty": 5, "minutes": 20,
     "wording": "Build a cache of fixed size that evicts the entry that was used least recently. Both get and put should take constant time."},
    {"title": "Recently opened files", "skills": ["Data structures"], "difficulty": 5, "minutes": 20,
     "wording": "An editor lists the last n files that were opened, newest first, with no repeats. Make opening and forgetting a file take constant time."}
  ]},
  {"name": "Dependency order", "variants": [
    {"title": "Build order", "skills": ["Algorithms", "Data structures"], "difficulty": 5, "minutes": 25,
     "wording": "Given packages and what each depends on, print an order in which to build them. If there's none, show the cycle."},
    {"title": "Course planner", "skills": ["Algorithms", "Data structures"], "difficulty": 6, "minutes": 25,
     "wording": "Given courses and their prerequisites, find the fewest terms in which a student could take them all."}
  ]},
  {"name": "Grid search", "variants": [
    {"title": "Count the islands", "skills": ["Algorithms"], "difficulty": 4, "minutes": 20,
     "wording": "A map is a grid of land and water. Count its islands, and find the area of the largest."},
    {"title": "Warehouse robot", "skills": ["Algorithms"], "difficulty": 5, "minutes": 20,
     "wording": "A robot moves through a grid of aisles and shelves. Find its shortest route from the dock to a given shelf."}
  ]},
  {"name": "Prefix lookup", "variants": [
    {"title": "Autocomplete", "skills": ["Data structures"], "difficulty": 5, "minutes": 20,
     "wording": "Given a million search terms and how often each is used, return the top five that start with whatever has been typed so far."},
    {"title": "Route a phone call", "skills": ["Data structures"], "difficulty": 5, "minutes": 20,
     "wording": "Call prices are listed by dialing prefix. For each number, find the longest prefix that matches, quickly enough for 50,000 calls a second."}
  ]},
  {"name": "Rate limiting", "variants": [
    {"title": "API rate limiter", "skills": ["System design", "Concurrency"], "difficulty": 5, "minutes": 30,
     "wording": "Limit each API key to 100 requests a minute across ten servers. What happens when two requests arrive at the same moment?"},
    {"title": "Login throttle", "skills": ["System design", "Concurrency"], "difficulty": 5, "minutes": 25,
     "wording": "Slow down password guessing without letting an attacker lock real people out. Attempts reach several servers at once."}
  ]},
  {"name": "Fan-out", "variants": [
    {"title": "Activity feed", "skills": ["System design"], "difficulty": 6, "minutes": 30,
     "wording": "Design a feed of posts from the people that someone follows. Most have 200 followers, and a few have 20 million."},
    {"title": "Price alerts", "skills": ["System design"], "difficulty": 5, "minutes": 25,
     "wording": "People ask to be told when a product falls below a price. Design the system for 5 million alerts and 1,000 price changes a second."}
  ]},
  {"name": "Top per group", "variants": [
    {"title": "Top earners by team", "skills": ["SQL"], "difficulty": 5, "minutes": 15,
     "wording": "Given employees(id, team, salary), list the three best paid in each team. Say what your query does with ties."},
    {"title": "Latest reading per sensor", "skills": ["SQL"], "difficulty": 4, "minutes": 15,
     "wording": "Given readings(sensor_id, taken_at, value), return each sensor's latest reading. Which index would help?"}
  ]},
  {"name": "Slow queries", "variants": [
    {"title": "The 400-query page", "skills": ["SQL", "Debugging"], "difficulty": 5, "minutes": 20,
     "wording": "An order history page takes six seconds, and its trace shows 400 nearly identical queries. Explain what's going on, and get it down to two."},
    {"title": "The ignored index", "skills": ["SQL", "Debugging"], "difficulty": 6, "minutes": 25,
     "wording": "A query filters on date(created_at), and scans the whole table though created_at has an index. Find out why, and rewrite it."}
  ]},
  {"name": "Memory leaks", "variants": [
    {"title": "The nightly restart", "skills": ["Debugging"], "difficulty": 5, "minutes": 20,
     "wording": "A service's memory grows by 200 MB an hour until it's restarted. You have two heap snapshots. Talk through how you'd find the cause."},
    {"title": "The tab that slows down", "skills": ["Debugging"], "difficulty": 5, "minutes": 20,
     "wording": "A dashboard gets slower each time that someone switches views, until they reload it. How would you find what's being kept alive?"}
  ]},
  {"name": "Flaky tests", "variants": [
    {"title": "Fails only at midnight", "skills": ["Debugging"], "difficulty": 4, "minutes": 15,
     "wording": "A test fails about once a day on the build server, and never on a laptop. The failures cluster around midnight UTC. Track it down."}
  ]},
  {"name": "Bounded queues", "variants": [
    {"title": "Producer and consumer", "skills": ["Concurrency", "Data structures"], "difficulty": 5, "minutes": 25,
     "wording": "Write a queue of fixed size whose put waits while it's full, and whose take waits while it's empty. Then add a clean shutdown."},
    {"title": "Connection pool", "skills": ["Concurrency", "Data structures"], "difficulty": 6, "minutes": 25,
     "wording": "Write a pool that lends out at most n connections. A caller waits for one, up to a timeout."}
  ]},
  {"name": "Running totals", "variants": [
    {"title": "Balance after each payment", "skills": ["SQL"], "difficulty": 5, "minutes": 20,
     "wording": "Given payments(account, paid_at, amount), show the balance after each payment, and the first day that each account was overdrawn."}
  ]},
  {"name": "Sequence alignment", "variants": [
    {"title": "Diff two files", "skills": ["Algorithms"], "difficulty": 8, "minutes": 30,
     "wording": "Given two versions of a file, print the fewest line insertions and deletions that turn one into the other. Then cut the memory that it needs."},
    {"title": "Did you mean", "skills": ["Algorithms", "Data structures"], "difficulty": 8, "minutes": 35,
     "wording": "Find every dictionary word within two edits of a typo, without comparing it with each word in turn."}
  ]},
  {"name": "Streaming statistics", "variants": [
    {"title": "Running median", "skills": ["Algorithms", "Data structures"], "difficulty": 7, "minutes": 25,
     "wording": "Numbers arrive one at a time. Report the median after each. Then do it for only the last thousand."},
    {"title": "Live 99th percentile", "skills": ["Data structures", "System design"], "difficulty": 8, "minutes": 35,
     "wording": "Track the 99th percentile of latency across 500 servers, in fixed memory. How wrong can your answer be?"}
  ]},
  {"name": "Exactly once", "variants": [
    {"title": "Never charge twice", "skills": ["System design", "Concurrency"], "difficulty": 8, "minutes": 35,
     "wording": "A call to a payment provider times out, and you don't know whether the card was charged. Design checkout so that nobody pays twice."},
    {"title": "Reliable webhooks", "skills": ["System design"], "difficulty": 7, "minutes": 30,
     "wording": "Deliver events in order to customers' servers, which may be slow or down for a day. One customer mustn't hold up the rest."}
  ]},
  {"name": "Deadlocks", "variants": [
    {"title": "Frozen transfers", "skills": ["Concurrency", "Debugging"], "difficulty": 7, "minutes": 25,
     "wording": "Transfers lock the sender's account and then the receiver's. Under load, everything stops. Diagnose it from a thread dump, and fix it without one big lock."}
  ]},
  {"name": "Gaps and islands", "variants": [
    {"title": "Longest login streak", "skills": ["SQL"], "difficulty": 7, "minutes": 25,
     "wording": "Given logins(user_id, day), find each person's longest run of consecutive days, in one query."},
    {"title": "Split clicks into visits", "skills": ["SQL"], "difficulty": 8, "minutes": 25,
     "wording": "Given clicks(user_id, at), group them into visits that end after 30 idle minutes, and find the median length of a visit."}
  ]},
  {"name": "Write skew", "variants": [
    {"title": "The double-booked seat", "skills": ["SQL", "Concurrency"], "difficulty": 8, "minutes": 30,
     "wording": "Two transactions each check that a seat is free and then book it, and both commit. Explain why, and give three fixes with what each costs."}
  ]},
  {"name": "Cascading failure", "variants": [
    {"title": "The retry storm", "skills": ["System design", "Debugging"], "difficulty": 8, "minutes": 30,
     "wording": "A database stalled for five seconds, and the site stayed down for an hour after it recovered. Work out why, and design it not to happen again."}
  ]}
]
