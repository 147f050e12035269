# Broadcast Audience Reach

An HTTP service that matches a panel's viewing to what aired, and gives weighted audiences.
