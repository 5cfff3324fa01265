# Notes

## Open questions
- **Who takes the tables of the last waiter to leave?** SPEC.md says that they pass to a colleague, and there may be none. For now that waiter stays on until the tables finish or a colleague arrives, seats nobody new, and is reported as working overtime. Cooks always leave on time.
- **What makes a half hour "most needed"?** For now the evening is played again with one more cook, or one more waiter, for just that half hour, and half hours are ranked by the delay that this saves.

## Rules that must always hold
1. A table's next course is never served before the last is cleared.
2. Nobody does two hands-on tasks at once.
3. A departing waiter's open tables each pass to exactly one colleague.
4. A dish that was held too long never leaves the kitchen. It's remade.
5. Two parties never share a table, and a station never holds more dishes than it has places.
6. Losing guests never makes a rota look better: every booking is in the report, and a course that never came counts as the worst delay.
