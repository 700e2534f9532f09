{
 "posts": [
  [
   {
    "inode": 1
   },
   {
    "id": {
     "number": 1
    },
    "name": "a",
    "standing": {
     "scheduled": {
      "files": [
       {
        "path": "post.txt",
        "kind": "text",
        "digest": "Channel: mastodon\nTea"
       }
      ],
      "text": "Channel: mastodon\nTea"
     }
    },
    "is_returning": false
   }
  ],
  [
   {
    "inode": 2
   },
   {
    "id": {
     "number": 2
    },
    "name": "b",
    "standing": {
     "scheduled": {
      "files": [
       {
        "path": "post.txt",
        "kind": "text",
        "digest": "Channel: mastodon\nNot before: 2027-01-11\nTea"
       }
      ],
      "text": "Channel: mastodon\nNot before: 2027-01-11\nTea"
     }
    },
    "is_returning": false
   }
  ],
  [
   {
    "inode": 3
   },
   {
    "id": {
     "number": 3
    },
    "name": "c",
    "standing": {
     "scheduled": {
      "files": [
       {
        "path": "post.txt",
        "kind": "text",
        "digest": "Channel: mastodon\nTea\nNot before: 2027-01-11"
       }
      ],
      "text": "Channel: mastodon\nTea\nNot before: 2027-01-11"
     }
    },
    "is_returning": false
   }
  ],
  [
   {
    "inode": 4
   },
   {
    "id": {
     "number": 4
    },
    "name": "d",
    "standing": "draft",
    "refusal": {
     "unmet": [
      "It needs a post.txt, in UTF-8 and of at most 1 MB."
     ]
    },
    "is_returning": false
   }
  ]
 ],
 "posts_ever": 4,
 "calendar": {
  "by_channel": {
   "mastodon": [
    {
     "at": "2027-01-08T09:00:00.000Z",
     "post": {
      "number": 1
     }
    },
    {
     "at": "2027-01-08T13:00:00.000Z",
     "post": {
      "number": 2
     }
    },
    {
     "at": "2027-01-08T17:00:00.000Z",
     "post": {
      "number": 3
     }
    }
   ]
  }
 }
}
