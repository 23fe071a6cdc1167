# Change Delivery Times

An HTTP service that matches commits to the deployments that first carried them, and reports lead
times, failed releases and recovery times.
