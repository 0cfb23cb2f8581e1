# Notes

## Open questions
- SPEC.md doesn't say whether "a later departure" includes journeys with changes. It's taken to,
  since that can only make the program call a train first less often.

## Rules that must always hold
1. If I'm told that a train is first to my station, nothing that leaves later gets me there sooner.
2. If I'm told to change trains, I have the time that it takes to reach the other platform.
3. I never hear two announcements at once on a platform, nor one for a train that has left.
4. I hear the same stops in Japanese and in English.
5. When time is short, only optional sentences are dropped. If a train can't be announced at all,
   the staff are told.
6. A playlist never calls for a phrase that hasn't been recorded, and every such phrase is listed.
