¼¸êÿ9™n!ìÅƒ†Ø©½:xwÆ‰Í~æÐxš:më¦jò